// The names and numbers that scanners send. Each one's form is part of its type, so it's checked
// once, where it's read from a request or from the disk.

// Whoever can be answerable for a container, such as a warehouse or a ramp crew.
pub type Crew = Text where is_crew(it)

// It has no lower case and no punctuation, since a second spelling could get a second holder.
pub type ContainerNumber = Text where is_container_number(it)

// Seals are compared exactly as they were scanned.
pub type SealNumber = Text where is_word(it)

// A scanner chooses one for each write, and sends the same one if it sends that write again.
pub type RequestId = Text where is_word(it)

// The server numbers handovers from 1, in the order that they're opened.
pub type HandoverId = distinct Int

fn is_crew(text: Str) -> Bool {
  1 <= text.size <= 64 and text.bytes.all(c => c is 'a'..='z' | '0'..='9' | '-' | '_')
}

fn is_container_number(text: Str) -> Bool {
  1 <= text.size <= 32 and text.bytes.all(c => c is 'A'..='Z' | '0'..='9')
}

fn is_word(text: Str) -> Bool { 1 <= text.size <= 64 and text.bytes.all(c => c is '!'..='~') }
