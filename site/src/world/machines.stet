// The sixteen machines in the basement.
import json { Json }

// A cable only fits a machine of its own kind.
pub type Kind = print | records | phone | clock

pub table Machine | title: Str | kind: Kind | sockets: Size | model: Str {
  dot             | "DOT"      | :print     | 2             | "Dot-matrix spooler, 1986"
  hermes          | "HERMES"   | :phone     | 3             | "Modem rack, 1991"
  bertha          | "BERTHA"   | :print     | 3             | "Line printer controller, 1977"
  telex           | "TELEX"    | :phone     | 1             | "Teleprinter exchange, 1968"
  caxton          | "CAXTON"   | :print     | 3             | "Laser print server, 1993"
  gossip          | "GOSSIP"   | :phone     | 2             | "Bulletin board, 1985"
  quill           | "QUILL"    | :print     | 2             | "Daisy-wheel driver, 1981"
  pigeon          | "PIGEON"   | :phone     | 2             | "Fax gateway, 1989"
  cuckoo          | "CUCKOO"   | :clock     | 2             | "Time switch, 1974"
  magpie          | "MAGPIE"   | :records   | 3             | "Disk tower, 1990"
  mother          | "MOTHER"   | :records   | 4             | "Mainframe, 1972"
  big_ben         | "BIG BEN"  | :clock     | 3             | "Master clock, 1959"
  domesday        | "DOMESDAY" | :records   | 2             | "Tape library, 1976"
  squirrel        | "SQUIRREL" | :records   | 2             | "Minicomputer, 1982"
  temp2           | "TEMP2"    | :records   | 2             | "Somebody's old PC, 1988"
  tock            | "TOCK"     | :clock     | 2             | "Relay cabinet, 1966"
}

pub Machine is Json

// This many have to be gone by the end of the year.
pub const quota = Machine.all.size / 2
