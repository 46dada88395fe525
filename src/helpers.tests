import ./sound { Sound }

pub fn said(sounds: Str) -> List<Sound> { sounds.words().map(sound.parse) }
