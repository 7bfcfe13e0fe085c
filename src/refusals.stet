import ./mistakes { Mistake }

// A command can't be carried out, for a reason that's worded for the user.
pub data Refused { message: Text }

pub fn unknown_line(reference: Str) -> Refused {
  Refused { message: "{reference} isn't a heading, a line of prose or a choice" }
}

pub fn unknown_fact(name: Str) -> Refused {
  Refused { message: "no line reveals a fact named {name}" }
}

pub fn mistake_in(story_name: Str, mistake: Mistake) -> Refused {
  Refused { message: "{story_name}:{mistake.line_number}: {mistake.problem}" }
}
