// Reads what a GEDCOM file says of one person, apart from their relatives.
import ../rules/record { Record }
import ./entries { Entry }
import ./events { Events }
import ./labels { Shared }
import ./name_lines { read_name }
import ./notes { person_notes }

pub fn read_person(entry: Entry, shared: Shared) -> Record {
  (given, surname) = read_name(entry.part("NAME") else Entry { tag: "NAME" })
  found = Events.of(entry)
  Record {
    given,
    surname,
    sex: match entry.value_of("SEX").upper_ascii() {
      "M" | "MALE" => :male
      "F" | "FEMALE" => :female
      else => :unknown
    },
    born: found.date(:birth),
    baptized: found.date(:baptism),
    birthplace: found.place(:birth),
    baptism_place: found.place(:baptism),
    died: found.date(:death),
    deathplace: found.place(:death),
    buried: found.date(:burial),
    burial_place: found.place(:burial),
    occupation: entry.value_of("OCCU"),
    notes: person_notes(entry, found, shared),
  }
}
