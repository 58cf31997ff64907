// The friendships that favours have made, in words.
import ../rules/game { Game }
import ../rules/workarounds { friendships }
import ../world/people { Person }

pub fn friendships_in_words(game: Game) -> List<Text> {
  var friends = Map<Person, List<Text>>()
  for (person, friend) in friendships(game.workarounds) {
    friends.get_or_insert(person, []).push(friend.title)
  }

  friends.map((person, names) => thanks_in_words(person, names.join(" and ")))
}

fn thanks_in_words(person: Person, name: Str) -> Text {
  match person {
    :maureen => "Maureen is knitting {name} something long."
    :finch => "Mr Finch has told {name} his first name."
    :edith => "Miss Marlow has {name} up for sherry on Fridays."
    :joyce => "Joyce saves {name} the easy half of the crossword."
    :ines => "Inês is teaching {name} to swear in Portuguese."
    :noor => "Noor has named a shade of green after {name}."
    :colin => "Colin has put {name} on the darts team."
    :wilf => "Wilf is teaching {name} the Sicilian Defence."
    :kit => "Kit has made {name} a tape."
    :dev => "Dev drives {name} home when it rains."
    :stan => "Stan leaves tomatoes for {name} in the night."
    :bea => "Bea gives {name} the corner piece of the crumble."
  }
}
