// What people write in the farewell card.
import ../rules/farewell { Regard }
import ../rules/game { Game }
import ../rules/past { went_up_about_late_job }
import ../rules/quota { Quota }
import ../world/calendar { month_of, short_date }
import ../world/jobs { Job }
import ../world/people { Person }

// Returns none for someone who leaves their space empty.
pub fn signature(game: Game, person: Person) -> Text? {
  match farewell.regard(game, person) {
    :fond => fond_words(person)
    :thankful(job) =>
      "We never did meet, but I'm told it was you who rescued {job.title}. Thank you."
    :forgiving(job) => "{forgiving_words(person, went_up_about_late_job(game, job))} We'll say no more about {job.title}."
    :weary(job, _) => "I had to do without {job.title} more than once. It does wear you down."
    :polite => polite_words(person)
    :unaware(job) => "All the best! I'll think of you in {month_of(job.next_due()).title}, when it's time for {job.title}."
    :disappointed(job) => "You did say you'd see to {job.title}. I'll ask the next one."
    :hurt(_) => none
  }
}

pub fn postscript(held: Job) -> Text {
  "P.S. I'm still seeing to {held.title} for {held.person.title}."
}

// Explains a signature, in the technician's own pencil.
pub fn margin_note(regard: Regard) -> Text {
  match regard {
    :fond | :thankful(_) => "Noticed in time"
    :forgiving(_) => "Noticed late"
    :weary(_, failures) => "Cut off {failures} times"
    :polite => "You never met"
    :unaware(job) => "Finds out on {short_date(job.next_due())}"
    :disappointed(_) => "Promised, never mended"
    :hurt(job) => "Let down over {job.title}"
  }
}

pub table directors_words(result: Quota) -> Str {
  :met          => "Half the basement, as asked. The electricity bill is a thing of beauty."
  :met_on_paper => "Eight, on paper. That dust sheet is warm, you know. I have decided not to lean on it again."
  :missed       => "I asked for eight. Some men are coming in January, with a skip."
}

table fond_words(person: Person) -> Str {
  :maureen => "Another year of brown envelopes. There's a cutting from the spider plant in your coat."
  :finch   => "I am told that I have been using a computer. Thank you for not making a thing of it."
  :edith   => "You asked who was there before you turned out the light. I have put you on the Christmas list."
  :joyce   => "You know my secret, and you never said. I shan't forget your birthday. Obviously."
  :ines    => "There's a word, saudade, that I've only ever used about Lisbon. Until now."
  :noor    => "Next spring's lining is four colours of tangled string. You'll know what it is."
  :colin   => "Not one for cards. We're sounding the hooter when you go."
  :wilf    => "Arthur says you're to have white, any Thursday you like. So do I."
  :kit     => "i want to do what you do. not the switching off, the other bit"
  :dev     => "Gerald can't hold a pen, so this is from both of us. THIS WAY UP, always."
  :stan    => "Most people don't know there's anyone here at night. Outlook for you: bright."
  :bea     => "You're still thin. There's a tin in your bag, and I want it back, so you'll have to visit."
}

table forgiving_words(person: Person, went_up: Bool) -> Str {
  :maureen or :bea         | _     => "I did call you some names, love."
  :finch or :edith         | _     => "You were late, but you did not pretend otherwise."
  :joyce or :ines or :noor | _     => "I was cross for a while, and it didn't last."
  :colin or :dev           | true  => "Took your time, but you turned up."
  :colin or :dev           | false => "Took its time, but it's sorted."
  :wilf or :stan or :kit   | true  => "I thought nobody was coming, and then you did."
  :wilf or :stan or :kit   | false => "I'd given up hope, and then it all came right."
}

table polite_words(person: Person) -> Str {
  :maureen => "Best wishes to employee no. 412."
  :finch   => "Regards."
  :edith   => "With good wishes, whoever you are."
  :joyce   => "Good luck! Please hand in your pass."
  :ines    => "Boa sorte!"
  :noor    => "We have a basement?"
  :colin   => "Cheers."
  :wilf    => "Keep dry."
  :kit     => "bye"
  :dev     => "Happy birthday!"
  :stan    => "Saw your light on, some nights."
  :bea     => "Were you the cheese roll?"
}
