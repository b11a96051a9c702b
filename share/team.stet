// The kinds of people who work on the study. src/access.stet says what each may do.

pub table Role | label: Str     | duties: Str {
  field_worker | "Field worker" | "Lists and visits owners. Sees the addresses of those assigned to them."
  researcher   | "Researcher"   | "Follows progress and pairs. Sees no names or addresses."
  lead         | "Study lead"   | "Sets targets, confirms pairs and runs the team. Sees everything."
}
