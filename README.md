# Threads of a Whisper

This is a web page for the end of a whispering game. Each guest types what they thought they heard, and the page weaves the words round a table as threads. It shows who changed what, and crowns the most inventive listener.

A thread stays gold until it's misheard. It forks when a word splits, frays when one vanishes, and starts from a green spark when one appears from nowhere.

## Starting the page

The page is written in Stet. Run this command in the project's folder, and open the address that it prints.

    stet run --watch

The page opens on a finished example, and **Examples** has two more. Your games are saved in your browser, and nothing is sent to a server. Stet's pages are experimental, and this one has only been tried in Chromium.

## Playing a game

1. Whisper a sentence from ear to ear round the room.
2. Press **New game**, and pass the device along the same way. Each guest types their name and their version in secret, and presses **Pass it on**.
3. After the last guest, press **Reveal the threads**. The show turns the table, morphs the sentence from seat to seat, and ends with the crown. **Play** runs it again.
4. Press **Next round** to make an evening of it. The page calls the same guests by name, and the **Evening** tab adds up the rounds.

Point at a word, or click it, to follow its thread. Choose a guest in the **Story** tab to see each of their changes and its cost. The **Guests** tab lets you correct and reorder the guests, **Standings** compares them, and **Scoring** sets the prices. **Unrolled** lays the threads flat, which suits a phone or a long sentence.

### A short game

Press New game and take these three turns. At the default prices, the Standings tab then gives these figures.

| Guest | What they type | Blame | Invention |
|-|-|-|-|
| Ann | the big cat sat | | |
| Bo | the big bat sat | 5 | 5 |
| Cy | the bat sat | 9 | 0 |

Ann began the whisper, so she has no figures. Bo heard "cat" as "bat", which costs 1 for the letter and 4 for the sound. Cy lost "big", which costs 3 for each of its letters. Cy has more blame, but forgetting isn't invention, so **Bo is crowned**.

## Choices and limits

### Blame and the crown

- A listener's blame is the cost of the cheapest alignment of their words with the version before. A tie between alignments is always settled the same way, even where that decides the invention and the crown.
- Their invention is their blame without the words that they simply lost. It goes by the threads, so that it adds up from the Story. A join that leaves just one of its own words counts as a loss, and a loss that's cheapest to show as a mishearing counts as invention.
- Two kinds of listener have no invention, however their threads run. One only left words out. The other typed nothing but punctuation, such as "???". That message still has the bead, threads and blame of any other word, and the next listener is compared with it.
- A guest who has typed nothing that can be seen is skipped, and the next is compared with the last who did. The Guests tab says "whispered" of the first who typed anything, and of the empty seats before them, since typing there would begin the round.
- The rules for words and numbers below are guesses, and can blame or even crown a perfect listener. That happens with "email" for "e-mail", "home.now" for "home. now", "we´re" for "we're", "fifty-fifty" for "50-50", "1, 2, 3" for "1,2,3", and "one hundred" for "100".

### Letters and sounds

- Capitals are free, but "ß" isn't "ss", and "ı" isn't "i". Accents count, so Greek in capitals, which leaves them off, is blamed.
- Sounds are guessed from English spelling, with no dictionary. Other scripts are compared by their letters.
- Close sounds are those of one family. The families are the vowels; b p; d t; g k; f v th; s z sh ch j; m n ng; and l r w.

### Words and punctuation

- Punctuation is whatever Unicode calls so, except a number's minus sign and point, and the marks that are read aloud.
- Just eight marks are read aloud: # % & @ § ‰ ٪ and the full-width ％. The full-width ＆, ＃ and ＠ aren't among them.
- Emoji aren't punctuation, so a message of emoji can have invention. That includes ⁉️ ‼️ 〰️ and 〽️ in their emoji form, but not a plain ⁉ or ‼.
- A mark that stands alone, as in "quoi ?", goes with the word before it, or else with the first. So "5 - 3" is the same as "5 3". A message of nothing but marks is one word.
- Punctuation inside a word parts it, as if a space followed the marks, though no space is shown. The marks stay on the bead before them, and are free.
- One apostrophe ("we're"), one full stop ("U.S.A.") or one mark between two digits ("7:30") stays inside its word. No word is parted just before a combining character, so the keycap *️⃣ stays whole.
- A sentence with no spaces or punctuation, as in Chinese, is one word. So leaving out part of it can win the crown.

### Numbers

- A whole number from 0 to 99 in figures counts as its English name, with "zero" for 0, and an "&" that's a word by itself counts as "and". Going from one form to the other is no change, and any real change is charged by the name's letters and sounds.
- Such a number is a word of one of the digits 0 to 9, or of two that don't begin with 0, whatever punctuation is around it. Anything else is read as it's typed, as are "100", "07", "-5", "3.5", "7:30", "$5", "5%", "3rd", "R&D", and the digits of other scripts.
- A number that's parted from a word keeps its sign and point, so "3,-5" is "3," and "-5". A dash straight after the word or its full stop is no sign, as in "9 a.m.-5" or "COVID-19", whose "19" counts as "nineteen".
- "21" is two words, as "twenty-one" and "twenty one" are, so it has two threads and counts twice in the standings. It's shown as it was typed, on one bead, which is only gold if both threads are. A change to just one of them is listed as "21 (one)". Heard as "22" it costs what "one" heard as "two" does, and heard as "20" it has only lost a word.

### Taking turns

- A round seats 12 guests, with 16 characters for each name and 140 for each message. A reveal needs two versions.
- There's one unfinished round at a time, and it outlasts a reload, even in the middle of a turn. Starting a new game during a next round, or the other way about, asks before it discards the first.
- Take back reopens the last turn without its words. It also erases what the current guest has typed, with no question and no Undo. A double click takes back two turns.
- A next round calls the latest round's guests, starting just after whoever really began it, or with its first guest if nobody typed. Anyone may sit out, and newcomers follow the last guest.
- Those guests and their order follow every edit to the latest round, from any tab, until the first turn is typed or sat out. Then they're settled, and later edits don't change who is called. If that turn is erased or taken back, they stay settled until Next round is pressed again.

### Guests and Undo

- Guests are told apart by a number, and never by name. A new name holds in every round, including one that's unfinished. Any other edit is to one round alone.
- A guest who is removed can be put back for ten seconds, or until their round is deleted, the evening is replaced or another tab changes it. Until then, no newcomer is given their number. If the others have changed seats meanwhile, the guest gets the same seat number, and may have new neighbors.
- A guest who is removed from the latest round, and not put back, can only return as a newcomer. They then have two rows in the tally, which can't be merged and may cost them the lead. Sitting out keeps them one person.

### The evening and its tally

- An evening has up to 12 rounds. If it fills up while a round is unfinished, that round is kept, and can be revealed once another is deleted.
- With two rounds or more, any of them can be chosen, corrected or deleted. Rounds are numbered by their order, so deleting one renumbers those after it, and the latest is then on show.
- The leader has the most crowns, and then the most invention. Guests who are level are listed in the order that they first appear. The latest round's finale names up to 12 leaders, and counts any more.
- The Evening tab keeps its tally hidden while a show is playing or paused, but the Standings tab shows the crown from the start.
- Typing a correction weaves only its own round. The tally weaves them all when it's first shown, and after a change of price. In the largest evening, that took 2 to 4 seconds when it was timed by hand. Figures have long names, so with nothing but two-digit numbers in every message it took 19 seconds, and a keystroke took 2.

### The show and the screen

- A show decides whether to zoom as it starts. If its largest beads would have a font under 9 pixels on the round table, it zooms in until the crown, or until it's left.
- Once someone has set the zoom, even back to the whole table, no show changes it. That lasts until a reload, or a change of layout between shows. Dragging the table doesn't count as setting it.
- A wide name is written smaller if need be, and wraps on the plate in the middle of the table. A finale that outgrows the dish gets a larger plate with a backing, which covers some of the threads.
- In an evening of several rounds, a phone leaves out the introduction to make room for the finale.
- Arrows run from left to right in any script, from the earlier word or guest to the later. Each phrase or name between them reads in its own direction, which is that of its first letter.

### Saves, links and examples

- Copy link puts all of the evening's rounds and its prices in a link.
- New game's reveal, an example or a link replaces the whole evening, and asks before it erases any names, words or prices of yours. Of the three, only a link brings prices of its own. An example or a link discards an unfinished next round, and leaves an unfinished new game.
- Saves and links from earlier versions of the page still open, and are scored by today's rules. A version from before there were evenings can't read today's.
- A browser that's killed may lose its latest saves, even a round that's just been revealed. If storage is full, the page warns that it couldn't save, and a reload then loses that round and its turns.
- A save that can't be read opens as the first example, with no warning.

## What is proved, and what is only tested

The numbered rules are proved, for every game and every set of prices. The notes under each say where its proof stops.

The proofs cover what's worked out, and not the page around it. So it's only tested that each rule is given the right round, guest and prices, and that its answer is shown correctly. The same goes for the morph, the arrows, tracing, the controls, the show's zoom, saving, links and most of the colors.

1. **A seat has exactly the words that its guest typed, in order.** Read one after another, they give all that was typed and nothing else, with one space wherever the guest left any. The threads that arrive there are tied to all of those words, in order, and so are those that leave.
   - Where one word ends and the next begins is only tested, by the rules under "Words and punctuation". So is telling which characters are spaces, punctuation or invisible, and who has typed nothing.
   - That a thread is drawn to the very beads that it ties is only tested, at every seat and in both layouts. So is that the two words of a figure such as "21" are drawn on one bead.
2. **No alignment costs less than the one that's found, by the Scoring tab's rules.** An alignment keeps the words in order, and each word is kept, changed, lost, added, split into two or three, or joined from two or three. Each change has the right one of those names, and is charged for the fewest edits to its letters and sounds, with the close sounds that are listed above. The charges add up to the change's cost, and the costs add up to the listener's blame.
   - The proof uses a copy of the tab's rules, `displayed_cost` in rules/scoring.stet. That the two agree is only tested.
   - Guessing a word's sounds is only tested, with an example for each spelling rule.
3. **Identical neighbors have no changes, and their listener has no blame.** Nor is there any blame or invention if the versions differ only as "20" does from "twenty", or "&" from "and". Any listener whose words are still spelled differently gets some blame. A number from 0 to 99 or a lone "&" has just the letters and sounds of its name, and every other word has its own.
   - That the 100 names are right is only tested, against a separate list. So is that spelling numbers out changes no thread, cost or crown.
   - That capitals, invisible characters and the punctuation around a word are free is only tested. So is that a hyphen between two words of letters scores as a space does.
4. **The crown goes to everyone who has the highest invention, if that's above zero.** It never goes to the first whisperer, to someone who typed the same as their neighbor, or to someone who only left words out. A message of nothing but punctuation has no invention and no crown. The standings have those same figures.
   - "Words" are those that the page finds. Telling that a word is nothing but punctuation is only tested.
   - That every other listener has some invention is only tested, as are the change that the finale names, and the count of words that made it all the way round.
5. **Adding, correcting, moving, removing or putting back a guest does just that,** and leaves the other guests and rounds as they were. So does adding or deleting a round. A guest is refused only when all 12 seats are taken or their round has gone. An evening has 1 to 12 rounds, and everyone has the same name in all of them. Each guest has a number that nobody else in their round has, and one who is added gets a number that's in no round.
   - Which seat Undo chooses is only tested. So is that an added guest doesn't get the number of someone who is waiting for Undo, or who is only in an unfinished round.
   - A link or a saved game is checked against those limits, and those on lengths and prices, whenever it's read.
6. **No place card is wider than a fixed limit for its layout.**
   - That this limit keeps every card whole and clear of the others is only tested, for each number of guests in both layouts. So is that all of a name is on its card, in smaller letters if need be. The width of a name in plain English letters is guessed, and the browser measures any other.
   - That names stay on the plate is only tested, in both layouts, on a laptop's screen and a phone's.
7. **The tally has one row for each guest, with exactly the sums of their scores.** The rows are in order of crowns and then invention. The leaders are just those who have a crown and nobody ahead of them. A round's scores are never reused once its words, its seats or the prices have changed.
   - That the scores are those of each round's Standings tab, at the current prices and with no round left out, is only tested, against a separate tally through random edits.
8. **A next round lines up the latest round's guests in their order, starting just after the first who typed anything.** A turn's words go to the next guest in line, or else to a newcomer. Take back clears the last turn alone, anyone whose turn hasn't come has nothing typed, and a reveal needs two versions.
   - That the page calls that same guest by name is only tested. So is that an open dialog follows edits until the first turn, and that a newcomer gets nobody else's number.
   - That no sealed word is shown, counted or put in a link before the reveal is only tested. The words are private to rules/turns.stet, and are saved apart from the evening.
9. **As the table turns, it's never beyond where it began or the seat that it's turning to,** whenever its frames come.
   - That the plate has a sentence for every such position is only tested.

It's also proved that the edits in rule 5 can't panic, whatever numbers a link gave the guests. Aligning the versions, crowning and the standings always end, with no overflow or bad index. Aligning could panic only at one check, which is made on every call: no word's spelling is empty, no message has over a million words, and no word has over a million letters or sounds. A test tries that on every Unicode character.

That the rest of the page never panics is only tested. That includes Undo's choice of seat, the drawing, the tally and the Story's sums, so what's proved of those holds whenever they give an answer.

## Working on the page

    stet test     # runs the tests
    stet prove    # proves the claims

The code is in site/src, and each file begins by saying what it's for.

- rules/ finds the words, aligns the versions and adds up the evening. SPEC.md's three rules are claims of `weave`, in rules/weave.stet.
- drawing/ works out the shapes and colors. Its fitting.stet decides how large each name is written.
- state/ holds what changes. There, game.stet saves the evening, shown.stet has the round that's on show, and unfinished.stet has the one that's still being typed in.
- views/ shows it all.

Spec functions and the tests' slow models look like copies of the code on purpose. Keep them apart from it, or one slip would change both.

### Stet's parts

The page uses the starter's look, icons, sortable, data_table, zoomable, dialog, toasts, tabs and menus. It leaves out three that might have fitted:

- diff_view finds its own differences, which wouldn't be the scored alignment.
- tooltips would cover the very threads that pointing at a word lights up.
- shortcuts has nothing to do, since the page's only key of its own is Escape, which lets go of a word.
