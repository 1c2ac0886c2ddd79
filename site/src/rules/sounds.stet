// A rough ear for English. It guesses how a word sounds from how it's spelled, so that "knight" and
// "night" come out the same. It has no dictionary, and is often wrong in small ways.
import unicode

// Each sound is one character. A long vowel has a bar, as in ā, and ʃ, č, θ and ŋ stand for sh, ch,
// th and ng. A letter that no rule knows stands for itself.
pub type Sound = Char

// Sounds in one family are easily mistaken for each other in a whisper.
table family(sound: Sound) -> Sound {
  'a' or 'e' or 'i' or 'o' or 'u' => 'a'
  'ā' or 'ē' or 'ī' or 'ō' or 'ū' => 'a'
  'b' or 'p'                      => 'p'
  'd' or 't'                      => 't'
  'g' or 'k'                      => 'k'
  'f' or 'v' or 'θ'               => 'f'
  's' or 'z' or 'ʃ' or 'č' or 'j' => 's'
  'm' or 'n' or 'ŋ'               => 'n'
  'l' or 'r' or 'w'               => 'r'
  else                            => sound
}

pub fn are_close(a: Sound, b: Sound) -> Bool {
  claim result == (a == b or are_kin(a, b))

  family(a) == family(b)
}

// The families as README.md lists them. The claims about costs use this, and not the table.
pub spec fn are_kin(a: Sound, b: Sound) -> Bool {
  both_in(['a', 'e', 'i', 'o', 'u', 'ā', 'ē', 'ī', 'ō', 'ū'], a, b)
    or both_in(['b', 'p'], a, b)
    or both_in(['d', 't'], a, b)
    or both_in(['g', 'k'], a, b)
    or both_in(['f', 'v', 'θ'], a, b)
    or both_in(['s', 'z', 'ʃ', 'č', 'j'], a, b)
    or both_in(['m', 'n', 'ŋ'], a, b)
    or both_in(['l', 'r', 'w'], a, b)
}

spec fn both_in(members: [Sound], a: Sound, b: Sound) -> Bool { members.has(a) and members.has(b) }

// Common words that follow no rule, each with its sounds.
const irregular_words = pairs("""
  i=ī eye=ī eyes=īs aye=ī one=wun once=wuns won=wun two=tū to=tū do=dū who=hū you=yū ewe=yū
  your=yor youre=yor of=uv the=θu are=ar were=wer where=wer there=θer their=θer theyre=θer
  they=θā said=sed says=ses have=hav give=giv live=liv love=luv some=sum come=kum done=dun
  son=sun through=θrū though=θō buy=bī guy=gī bye=bī hour=aur our=aur could=kud would=wud
  should=ʃud whole=hōl shoe=ʃū shoes=ʃūs great=grāt break=brāk bear=ber pear=per wear=wer
  """)

// The first rule that matches wins. In a spelling, ^ is the word's start and $ is its end.
const spelling_rules = pairs("""
  ^kn=n ^gn=n ^wr=r ^ps=s ^gh=g ^x=z ^y=y mb$=m gn$=n ^= $=
  eigh=ā ought=ot aught=ot ough=uf igh=ī tion=ʃun sion=ʃun ture=čer tch=č dge=j sch=sk
  air=er our=or ie$=ī ey$=ē ow$=ō y$=ē
  sce=se sci=si ce=se ci=si cy$=sē cy=si ch=č ck=k sh=ʃ th=θ ph=f wh=w gh= ng=ŋ qu=kw
  ee=ē ea=ē ie=ē ei=ā ai=ā ay=ā oa=ō oe=ō oo=ū ew=ū ue=ū ui=ū ou=au ow=au oy=oi au=o aw=o
  ir=er ur=er c=k q=k x=ks y=i
  0=zērō 1=wun 2=tū 3=θrē 4=for 5=fīv 6=siks 7=seven 8=āt 9=nīn
  """)

fn pairs(text: Str) -> Map<Text, Text> {
  var found = Map<Text, Text>()
  for entry in text.words() {
    (spelling, sounds) = entry.cut('=')
    found[spelling] = sounds else panic("an entry has no equals sign")
  }

  found
}

// `spelling` is one word, in lower case.
pub fn sounds_of(spelling: Str) -> List<Sound> {
  plain = without_marks(spelling)
  if irregular_words.get(plain) is some(known) { return known.char_list() }

  var sounds = List<Sound>()
  for sound in apply_rules("^{with_ending_spoken(plain)}$").chars {
    // A doubled letter is only heard once.
    if sounds.last() != sound { sounds.push(sound) }
  }

  sounds
}

// Accents, apostrophes and hyphens make no sound of their own.
fn without_marks(spelling: Str) -> Text {
  var plain = ""
  for letter in unicode.nfd(spelling).chars {
    if letter is not '\u{300}'..='\u{36f}' | '\'' | '-' { plain.push_char(letter) }
  }

  plain
}

fn apply_rules(spelling: Str) -> Text {
  var rest = spelling, sounds = ""
  loop {
    decreases rest.size

    if rule_for(rest) is some((letters, spoken)) {
      sounds.add(spoken)
      rest = rest[letters.size..]
    } else {
      sounds.push_char(rest.next_char() else return sounds)
    }
  }
}

fn rule_for(rest: Str) -> (Text, Text)? {
  // A rule for no letters would be applied forever.
  claim if result is some(rule) { rule.0.size > 0 }

  for letters, spoken in spelling_rules {
    if rest.starts_with(letters) { return (letters, spoken) }
  }

  none
}

// An ending changes the vowel before it, so this turns "makes" into "māks" and "sky" into "skī".
fn with_ending_spoken(word: Str) -> Text {
  if word.strip_suffix("es") is some(stem) and before_silent_e(stem) is some(spoken) {
    return if spoken.char_list().last() is some('s' | 'z' | 'j' | 'x' | 'h') {
      "{spoken}es"
    } else {
      "{spoken}s"
    }
  }

  if word.strip_suffix("e") is some(stem) and before_silent_e(stem) is some(spoken) {
    return spoken
  }

  var start = word
  last = start.next_back() else return ""
  if start.is_empty() or has_vowel(start) { word } else { "{start}{long(last) else last}" }
}

// How a stem sounds when a silent e follows it. It's none if an e there wouldn't be silent.
fn before_silent_e(stem: Str) -> Text? {
  var start = stem
  consonant = try start.next_back()
  if is_vowel(consonant) or not has_vowel(start) { return none }
  vowel = try start.next_back()
  is_alone = not (start.char_list().last() is some(earlier) and is_vowel(earlier))
  "{start}{if is_alone { long(vowel) else vowel } else { vowel }}{soft(consonant)}"
}

table long(vowel: Char) -> Sound? {
  'a'        => 'ā'
  'e'        => 'ē'
  'i' or 'y' => 'ī'
  'o'        => 'ō'
  'u'        => 'ū'
  else       => none
}

table soft(consonant: Char) -> Sound {
  'c'  => 's'
  'g'  => 'j'
  else => consonant
}

fn is_vowel(letter: Char) -> Bool { long(letter) is not none }

fn has_vowel(letters: Str) -> Bool { letters.char_list().any(is_vowel) }
