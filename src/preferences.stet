// How a caller wants to receive text.

pub type Mode = keys | words | sentences

pub data Preferences { mode: Mode = :words }
