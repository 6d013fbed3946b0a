import ./task { TaskId }

// Writes each visit as its task's id, and each spare slot as "-".
pub fn spelled(visits: [TaskId?]) -> Text {
  visits.map(visit => if visit is some(id) { "{id}" } else { "-" }).join("")
}
