// What a student can ask the trees to do.

pub table Verb | title: Str | sign: Str {
  add          | "Add"      | "+"
  find         | "Find"     | "?"
  remove       | "Remove"   | "×"
}

pub data Operation { verb: Verb, key: Int }
