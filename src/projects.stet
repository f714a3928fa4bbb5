// Whom a second can belong to.
import server/store

pub type ProjectId = distinct Int
pub type Owner = project(ProjectId) | away | unknown

// This project is built in, and has the calls that match no rule.
pub const calls = ProjectId(0)

pub type ProjectName = Text where is_project_name(it)

fn is_project_name(text: Str) -> Bool {
  1 <= text.size <= 64 and not text.has(' ') and text is not "away" | "unknown"
}

// A project exists from the first time that she names it.
pub type Projects {
  names: store.Table<ProjectId, ProjectName, store.InMemory, ByName> = store.Table(),
}

data ByName { name: store.Index<Text> }

ByName is store.Indexes<ProjectId, ProjectName> {
  fn add_keys(edit self, _id: ProjectId, name: ProjectName) { @name.add_unique(name) }
}

pub Projects is store.Tables

pub fn Projects.new() -> Projects { Projects {} }

pub fn Projects.find(self, name: ProjectName) -> ProjectId? {
  if name == "calls" { return calls }
  (id, _) = try @names.find(it => it.name, name)
  id
}

pub fn Projects.id_of(edit self, name: ProjectName) -> ProjectId {
  if @find(name) is some(id) { return id }
  new_id = ProjectId(@names.size() + 1)
  @names.insert(new_id, name)
  new_id
}

pub fn Projects.name_of(self, owner: Owner) -> Text {
  match owner {
    :project(id) if id == calls => "calls"
    :project(id) => @names.get(id) else panic("a project is never removed")
    :away => "away"
    :unknown => "unknown"
  }
}
