// The staff of Marlow & Daughters, umbrella makers, and whom and what they know in January.
import json { Json }
import ./calendar { DatedDay, Day, Month, month_of }
import ./machines { Kind, Machine }

// Someone with a knack can do a job of that kind by hand, for a colleague, except in their busy
// month.
pub table Person | title: Str    | role: Str           | knack: Kind? = none | busy_month: Month? = none {
  maureen        | "Maureen"     | "Wages"
  finch          | "Mr Finch"    | "Accounts"
  edith          | "Miss Marlow" | "The last Daughter" | :records            | :september
  joyce          | "Joyce"       | "Reception"         | :print              | :august
  ines           | "Inês"        | "Export sales"
  noor           | "Noor"        | "Design"            | :print              | :may
  colin          | "Colin"       | "Foreman"
  wilf           | "Wilf"        | "Repairs"
  kit            | "Kit"         | "Post room"         | :phone              | :june
  dev            | "Dev"         | "Dispatch"          | :phone              | :october
  stan           | "Stan"        | "Night watchman"    | :clock              | :november
  bea            | "Bea"         | "Canteen"
}

pub Person is Json

claim every person: Person { (person.knack is none) == (person.busy_month is none) }

// The busy months are the same every year.
pub fn Person.is_busy_on(self, day: Day) -> Bool {
  claim never panics

  DatedDay.of(day) is some(dated) and @busy_month == month_of(dated)
}

const acquaintances: List<(Person, Person)> = [
  (:maureen, :finch), (:maureen, :joyce), (:maureen, :bea), (:finch, :edith), (:finch, :ines),
  (:edith, :joyce), (:edith, :stan), (:joyce, :kit), (:ines, :noor), (:ines, :dev), (:noor, :colin),
  (:noor, :bea), (:colin, :wilf), (:colin, :dev), (:wilf, :kit), (:kit, :dev), (:stan, :bea),
]

pub fn are_acquainted(a: Person, b: Person) -> Bool {
  acquaintances.has((a, b)) or acquaintances.has((b, a))
}

// Few of the staff have ever been down to the basement.
pub table knows_machine(person: Person, machine: Machine) -> Bool {
  :dev   | :caxton or :bertha => true
  :colin | :tock or :magpie   => true
  :kit   | :telex or :cuckoo  => true
  :finch | :domesday          => true
  :noor  | :quill             => true
  _      | _                  => false
}
