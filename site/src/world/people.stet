// The staff of Marlow & Daughters, umbrella makers, and whom and what they know in January.
import json { Json }
import ./machines { Kind, Machine }

// Someone with a knack can do a job of that kind by hand, for a colleague.
pub table Person | title: Str    | role: Str           | knack: Kind? = none {
  maureen        | "Maureen"     | "Wages"
  finch          | "Mr Finch"    | "Accounts"
  edith          | "Miss Marlow" | "The last Daughter" | :records
  joyce          | "Joyce"       | "Reception"         | :print
  ines           | "Inês"        | "Export sales"
  noor           | "Noor"        | "Design"            | :print
  colin          | "Colin"       | "Foreman"
  wilf           | "Wilf"        | "Repairs"
  kit            | "Kit"         | "Post room"         | :phone
  dev            | "Dev"         | "Dispatch"          | :phone
  stan           | "Stan"        | "Night watchman"    | :clock
  bea            | "Bea"         | "Canteen"
}

pub Person is Json

const acquaintances: List<(Person, Person)> = [
  (:maureen, :finch), (:maureen, :joyce), (:maureen, :bea), (:finch, :edith), (:finch, :ines),
  (:edith, :joyce), (:edith, :stan), (:joyce, :kit), (:ines, :noor), (:ines, :dev), (:noor, :colin),
  (:noor, :bea), (:colin, :wilf), (:colin, :dev), (:wilf, :kit), (:kit, :dev), (:stan, :bea),
]

pub fn are_acquainted(a: Person, b: Person) -> Bool {
  acquaintances.has((a, b)) or acquaintances.has((b, a))
}

// Few of the staff have ever been down to the basement.
pub table knows_machine(person: Person, machine: Machine) -> Bool {
  :dev   | :caxton or :bertha => true
  :colin | :tock or :magpie   => true
  :kit   | :telex or :cuckoo  => true
  :finch | :domesday          => true
  :noor  | :quill             => true
  _      | _                  => false
}
