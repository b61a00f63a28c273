// Whole reports, as the command has to print them. A test first expects the lines that it's about,
// and then compares all the rest with one of these.

const reports = embed "reports/"

pub fn saved_report(name: Str) -> Text {
  (_, bytes) = reports.first_where(((file, _)) => file == "{name}.txt") else panic("no {name}.txt")
  bytes.utf8() else panic("{name}.txt isn't UTF-8")
}
