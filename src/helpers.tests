import ./sound { Sound }

pub fn said(sounds: Str) -> List<Sound> { sounds.words().map(sound.parse) }

pub fn names(list: Str) -> Set<Text> { Set.of(list.words().map(name => "{name}")) }
