test "words that sound the same get the same sounds" {
  (a, b) = each(
    ("knight", "night"),
    ("night", "nite"),
    ("whale", "wail"),
    ("their", "there"),
    ("see", "sea"),
    ("eight", "ate"),
    ("4", "four"),
    ("write", "right"),
    ("phase", "fase"),
    ("piece", "peace"),
    ("tales", "tails"),
    ("know", "no"),
    ("blue", "blew"),
    ("be", "bee"),
    ("you're", "your"),
  )
  expect sounds_of(a) == sounds_of(b)
}

test "each kind of rule is heard" {
  (word, sounds) = each(
    ("thing", "θiŋ"),
    ("sky", "skī"),
    ("happy", "hapē"),
    ("station", "staʃun"),
    ("hop", "hop"),
    ("hope", "hōp"),
    ("dance", "dans"),
    ("races", "rāses"),
    ("quick", "kwik"),
    ("piñata", "pinata"),
    ("да", "да"),
    ("", ""),
    ("$5", "fīv"),
  )
  expect sounds_of(word) == sounds.char_list()
}

// A word for each spelling rule, in the rules' order, and then for each kind of ending.
const worked_examples = pairs("""
  knot=not gnat=nat wrap=rap psalm=salm ghost=gost xenon=zenon yes=yes lamb=lam sign=sin
  weigh=wā bought=bot caught=kot tough=tuf high=hī action=akʃun vision=viʃun
  pictured=pikčerd match=mač judged=jujd school=skūl hair=her pour=por pie=pī honey=honē snow=snō
  happy=hapē scent=sent scissors=sisors cent=sent acid=asid fancy=fansē cyst=sist chip=čip back=bak
  ship=ʃip thin=θin graph=graf when=wen ugh=u sing=siŋ quit=kwit feet=fēt meat=mēt field=fēld
  vein=vān rain=rān day=dā boat=bōt toe=tō moon=mūn new=nū blue=blū fruit=frūt loud=laud town=taun
  boy=boi haul=hol saw=so bird=berd burn=bern cat=kat iraq=erak box=boks myth=miθ
  0=zērō 1=wun 2=tū 3=θrē 4=for 5=fīv 6=siks 7=seven 8=āt 9=nīn
  make=māk these=θēs time=tīm type=tīp cute=kūt page=pāj makes=māks pages=pājes mazes=māzes
  taxes=tākses wishes=wiʃes house=haus go=gō flu=flū re-do=redo it's=its
  """)

test "each spelling rule and each ending gives its sounds" {
  for word, sounds in worked_examples {
    expect (word, sounds_of(word)) == (word, sounds.char_list())
  }
}

// This fails for a new rule that has no example, and for one that an earlier rule hides.
test "each spelling rule is used by a worked example" {
  var used = Set<Text>()
  for word, _ in worked_examples {
    marked = "^{with_ending_spoken(without_marks(word))}$"
    var rest: Str = marked
    while not rest.is_empty() {
      if rule_for(rest) is some((letters, _)) {
        used.add(letters)
        rest = rest[letters.size..]
      } else {
        _ = rest.next_char()
      }
    }
  }

  expect spelling_rules.keys().filter(letters => not used.has(letters)) == []
}

test "each irregular word sounds like a regular spelling of it" {
  respelled = pairs("""
    i=igh eye=igh eyes=ighs aye=igh one=wun once=wuns won=wun two=too to=too do=doo who=hoo you=yoo
    ewe=yoo your=yor youre=yor of=uv the=thugh are=ar were=wer where=wer there=ther their=ther
    theyre=ther they=thay said=sed says=sess have=hav give=giv live=liv love=luv some=sum come=kum
    done=dun son=sun through=threw though=tho buy=by guy=gigh bye=by hour=owr our=owr could=kud
    would=wud should=shud whole=hole shoe=shoo shoes=shoos great=grate break=brake bear=bair
    pear=pair wear=wair
    """)
  for word, regular in respelled {
    expect (word, sounds_of(word)) == (word, sounds_of(regular))
      and not irregular_words.has(regular)
  }

  expect respelled.keys() == irregular_words.keys()
}

expect are_close('b', 'p') and are_close('a', 'ō') and not are_close('b', 's')

test "two sounds are close just if they're in one family" {
  families = ["aeiouāēīōū", "bp", "dt", "gk", "fvθ", "szʃčj", "mnŋ", "lrw"]
  sounds = "abcdefghijklmnopqrstuvwxyzāēīōūʃčθŋдт猫".char_list()
  for a in sounds {
    for b in sounds {
      share_one = families.any(members => members.contains("{a}") and members.contains("{b}"))
      expect (a, b, are_close(a, b)) == (a, b, a == b or share_one)
    }
  }
}

test "any text can be sounded out" (text: Text) { _ = sounds_of(text) }
