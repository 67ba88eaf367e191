// A piece is part of a bundle. It's named by its contents, so that a piece that doesn't change has
// the same name in every edition.
import codec
import sha256

pub const max_piece_size = 256 << 10

pub type PieceSize = Int where 1 <= it <= max_piece_size

// The SHA-256 of a piece. Only lower-case hex is allowed, so that each piece has just one name.
pub type Hash = Text where is_hash(it)

fn is_hash(text: Str) -> Bool {
  text.size == 64 and text.bytes.all(c => c is '0'..='9' | 'a'..='f')
}

pub fn hash_of(bytes: [u8]) -> Hash { codec.hex(sha256.sha256(bytes)) }

expect hash_of("abc") == "ba7816bf8f01cfea414140de5dae2223b00361a396177a9cb410ff61f20015ad"
