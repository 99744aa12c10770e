// The page's screens and their addresses. Those differ only in the query string, so that any host
// of plain files can serve them, from any folder.

pub table Screen | label: Str {
  diary          | "Diary"
  counts         | "Counts"
  owed           | "Owed to you"
  report         | "Report"
  settings       | "Settings"
}

pub fn Screen.link(self) -> Href { "?screen={@name}" }

pub fn count_link(id: Int) -> Href { "?screen=counts&count={id}" }
