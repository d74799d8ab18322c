// A match's score sheet.

pub type Length = Int where 1 <= it <= 25, "Play to between 1 and 25 points."

pub data Sheet { length: Length }
