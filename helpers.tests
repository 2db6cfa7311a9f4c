import decimal { Unbounded }
import ./number { Number }

pub fn exact(text: Str) -> Unbounded { Unbounded.read(text) else panic("a test's number is valid") }

pub fn number_of(text: Str) -> Number { Number.of(exact(text)) }
