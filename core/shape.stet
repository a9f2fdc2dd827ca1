// The words in which a user describes a format.

import ./integer { Integer }

pub type Alignment = Int where 1 <= it <= 1 << 56 and it.is_power_of_two()

pub data Record { name: Text, fields: List<(Text, Shape)> }

// `bytes`, `text` and `array` are open-ended. They stop where a count or a size says, or else at
// the end of the sized part or the file that they come last in.
pub type Shape =
  | number(Integer)                 // Never changed. It may be the tag of a choice.
  | opaque(Size)                    // This many bytes, which are never changed.
  | magic(List<u8>)                 // Exactly these bytes.
  | padding(Alignment)              // Up to the next multiple, counting from the file's start.
  | count_of(Text, Integer)         // How many elements or bytes the named field has.
  | size_of(Text, Integer)          // How many bytes the named field takes.
  | size_plus(Text, Integer, Size)  // The same plus a constant, such as the size of a header.
  | file_size(Integer)
  | bytes
  | text  // UTF-8, which is only cut between characters.
  | zero_terminated
  | array(Shape)
  | repeat(Size, Shape)  // An array that always has this many elements.
  | record(Text)
  | choice(Choice)
  | link(Link)       // The offset of an object that's stored on its own.
  | reference(Link)  // The offset of a record that's stored elsewhere, as in an array.
  | index(Index)     // The position of an element in a table.
  | whole(Shape)     // A string, an array or a record that either goes, or stays byte for byte.

// A field whose shape depends on `tag`, which is an earlier number in the same record.
pub data Choice { tag: Text, cases: List<(Int, Shape)>, otherwise: Shape? = none }

// Links that have the same shape and offset share one object. A count or a size of a link's field
// measures that object, and may come after the link. A reference doesn't keep its target in the
// file.
pub data Link {
  integer: Integer,
  to: Shape,
  is_optional: Bool = false,  // If so, 0 means that there's no target.
  base: Base = :file,
  alignment: Alignment = 1,  // The target's offset in the file is a multiple of this.
}

// What a link counts from.
pub type Base =
  | file
  | holder  // The record that it's in. In a linked array of links, it's that array.
  | itself

// `into` is the table: a record's name, and one of its fields that's an array or a link to one. The
// nearest such record that holds the index is meant. An index doesn't keep its element in the file.
pub data Index {
  integer: Integer,
  into: (Text, Text),
  first: i128 = 0,            // The number of the first element.
  reserved: List<i128> = [],  // These name no element, and are never changed.
  clear: i128? = none,        // An index that has a value for "no element" is optional.
}
