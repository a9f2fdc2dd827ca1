// The words in which a user describes a format.

import ./integer { Integer }

pub type Alignment = Int where 1 <= it <= 1 << 56 and it.is_power_of_two()

pub data Record { name: Text, fields: List<(Text, Shape)> }

// `bytes`, `text` and `array` are open-ended. They stop where a count or a size says, or else at
// the end of the sized part or the file that they come last in.
pub type Shape =
  | number(Integer)                 // Never changed. It may be the tag of a choice.
  | opaque(Size)                    // This many bytes, which are never changed.
  | magic(List<u8>)                 // Exactly these bytes.
  | padding(Alignment)              // Up to the next multiple, counting from the file's start.
  | count_of(Text, Integer)         // How many elements or bytes the named field has.
  | size_of(Text, Integer)          // How many bytes the named field takes.
  | size_plus(Text, Integer, Size)  // The same plus a constant, such as the size of a header.
  | file_size(Integer)
  | bytes
  | text  // UTF-8, which is only cut between characters.
  | zero_terminated
  | array(Shape)
  | repeat(Size, Shape)  // An array that always has this many elements.
  | record(Text)
  | choice(Choice)

// A field whose shape depends on `tag`, which is an earlier number in the same record.
pub data Choice { tag: Text, cases: List<(Int, Shape)>, otherwise: Shape? = none }
