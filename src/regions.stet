// A region is a stretch of coast, which has its own series of editions.

pub type Region = Text where is_region(it)

// Every club begins here, and so does all that was saved before there were regions.
pub const main_region: Region = "main"

fn is_region(text: Str) -> Bool {
  text.size <= 32
    and text.bytes.first() is some('a'..='z')
    and text.bytes.all(c => c is 'a'..='z' | '0'..='9' | '-')
}
