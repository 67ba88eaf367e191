// What the claims say about a request, which is the words of one line.

pub spec fn has_verb(words: [Str], verb: Str) -> Bool { words is [first, ..] and first == verb }
