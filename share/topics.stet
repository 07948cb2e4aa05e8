// What a question can be about.

pub table Topic | title: Str {
  travel        | "Trails and roads"
  water         | "Water and food"
  health        | "Ash and health"
  home          | "Homes and schools"
  evacuation    | "Evacuation"
  other         | "Something else"
}
