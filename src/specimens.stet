// The helper's list of specimens.
import calls
import unicode
import server/backend { User }
import ../share/limits { max_specimens }
import ./access
import ./names { normalized }
import ./state { State }
import ./study { SpecimenName, Study }

// Adds a specimen for each line that isn't blank. If one is refused, none is added.
export mutation add(user: User, edit db: State, id: Text, names: Text) {
  var study = study_to_list(db, user, id)
  for line in names.lines() {
    typed = unicode.trim(line)
    if not typed.is_empty() { study.specimens.push(new_name(typed, study.specimens)) }
  }

  db.studies.put(id, study)
}

fn new_name(typed: Str, listed: [SpecimenName]) -> SpecimenName {
  name = SpecimenName.of(Text(typed)) else fail calls.invalid(
    "Keep each name to 40 characters, with one on each line.",
    field: "names",
  )
  if listed.any(other => normalized(other) == normalized(name)) {
    fail calls.invalid(
      "“{name}” would be listed twice. Give each specimen its own name.",
      field: "names",
    )
  }

  if listed.size >= max_specimens {
    fail calls.invalid("A study can have up to {max_specimens} specimens.", field: "names")
  }

  name
}

export mutation remove(user: User, edit db: State, id: Text, name: Text) {
  var study = study_to_list(db, user, id)
  study.specimens.retain(other => other != name)
  db.studies.put(id, study)
}

fn study_to_list(db: State, user: User, id: Str) -> Study {
  study = access.study_to_manage(db, user, id)
  if study.stage() is not :listing {
    fail calls.invalid("The specimens have codes now, so the list can't change.")
  }

  study
}
