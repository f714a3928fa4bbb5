test "each mark gets a salt of its own" { expect random_salt() != random_salt() }
