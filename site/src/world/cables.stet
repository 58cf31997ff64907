// The basement's cables. Each has a plug, which goes in a machine's socket. Its other end is fixed,
// either somewhere upstairs or to another machine.
import json { Json }
import ./machines { Kind, Machine }

// The cables from upstairs come first, in the order in which they come through the ceiling.
pub table Cable  | first_machine: Machine | tag: Str = "" | serves: Machine? = none {
  orders         | :hermes                | "EXPORT"
  ovens          | :cuckoo                | "5 a.m.!!"
  labels         | :dot                   | "LOADING BAY"
  payslips       | :bertha                | "brown envelopes"
  parasols       | :mother                | "P'SOL DIV."
  menu           | :dot                   | "(a gravy stain)"
  bombay         | :telex                 | "BOMBAY"
  prestel        | :hermes                | "THE FUTURE"
  guarantees     | :magpie                | "for life"
  patterns       | :caxton                | "top floor, north light"
  typing_pool    | :bertha                | "POOL. DO NOT REMOVE"
  tax            | :domesday              | "Her Majesty"
  ledger         | :mother                | "ACCTS"
  chess          | :gossip                | "test line, ignore"
  hooter         | :big_ben               | "LOUD"
  letters        | :quill                 | "E.M. private"
  stopwatch      | :squirrel              | "T&M. ESSENTIAL"
  lemon_tree     | :tock                  | "roof?"
  forecast       | :pigeon                | "GATEHOUSE"
  night_school   | :gossip                | "spare"
  stocktake      | :squirrel              | "ribs, ferrules etc."
  franking       | :tock                  | "G.P.O."
  drawing_office | :quill                 | "ANNEXE"
  birthdays      | :temp2                 | "temporary (1988)"
  hermes_link    | :mother                | _             | :hermes
  bertha_link    | :mother                | _             | :bertha
  telex_link     | :domesday              | _             | :telex
  caxton_link    | :magpie                | _             | :caxton
  gossip_link    | :big_ben               | _             | :gossip
  quill_link     | :temp2                 | _             | :quill
  magpie_link    | :cuckoo                | _             | :magpie
  mother_link    | :big_ben               | _             | :mother
}

pub Cable is Json

pub fn Cable.kind(self) -> Kind { @first_machine.kind }

pub fn Cable.goes_upstairs(self) -> Bool { @serves is none }

pub fn Cable.number(self) -> Int { Int(self) + 1 }

pub fn Cable.title(self) -> Text {
  if @serves is some(machine) { "{machine.title}'s link" } else { "Cable {@number()}" }
}

// A machine that has a link can't work without the machine that the link is plugged into.
pub fn link_of(machine: Machine) -> Cable? {
  Cable.all.first_where(cable => cable.serves == machine)
}
