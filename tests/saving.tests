// Saves a chain or a run and reads it back, for the tests that stop and resume.
import bytes { Anywhere, Bytes }
import json { Json }

pub type Format = binary | text

pub fn Format.save<T: Bytes<Anywhere> + Json>(self, value: T) -> List<u8> {
  match self {
    :binary => bytes.encode(value)
    :text => json.encode(value).into_bytes()
  }
}

pub fn Format.read<T: Bytes<Anywhere> + Json + Owned>(self, saved: [u8]) -> T {
  match self {
    :binary => bytes.try_decode<T>(saved) else panic("it didn't read back")
    :text => json.decode<T>(saved)
  }
}

pub fn Format.reload<T: Bytes<Anywhere> + Json + Owned>(self, value: T) -> T {
  @read<T>(@save(value))
}
