# Reviews

## 2027-01-08, at f6a781b

One bug was found, in what's shown. No figure broke the rules that README.md gives.

### What was tried

All of it was on the built page, in Chromium.

- 1,100 random pairs of versions against a separate model, half at random prices. The model took only each word's sounds from the page. Blame, invention and crowns all agreed.
- 160 random rounds against the page from before the ticket. Those with no figures came out the same, and those with figures scored as their spelled-out versions did. Every seat had what was typed.
- About 70 pairs by hand: figures beside every sort of mark, other scripts, emoji and invisible characters.
- The ticket's evening from New game onward, a reload in mid-turn, the browser's Undo after a sealed turn, two tabs in one round, and double clicks.
- An evening replaced and then brought back by its link, a link and a save that were cut short, full storage, and a killed browser.
- 12 rounds of 12 guests with 140 characters each, and a phone's screen.

### Bug

**1. Between Hebrew or Arabic words, the arrow points the wrong way.**

- **Input.** Ann whispers `חלב` (milk), and Bo hears `כלב` (dog). Choose Bo in the Story, and then play to the finale. Look at the screen, since the page's text reads correctly.
- **Right answer.** The arrow runs from milk to dog, as it does from "milk" to "silk". It's all that tells which word became which, and README.md allows other scripts.
- **What it did.** Both the Story and the finale draw dog on the left and milk on the right, with the arrow pointing right. So they say that dog became milk. The Arabic `قلب` heard as `كلب` does the same.
- **Names too.** Seat `דנה` (Dana), `יוסי` (Yossi) and `רון` (Ron), let Dana begin, and press Next round. The page will call Yossi, Ron and Dana. The arrows that tell the room which way to whisper run from Dana to Ron to Yossi.

### For the owner to decide

Each of these was seen, and none breaks README.md. Prices are the default ones.

1. **A perfect listener can still be crowned for spelling out figures that are joined by a mark.** For "it is 50-50", Bo's "it is fifty-fifty" has 45 blame and 30 invention, and beats Cy's "it is nifty-thrifty" at 14. "2-1" heard as "two-one" costs 10. "1,2,3" heard as "1, 2, 3" costs 27, where it was 18 before the ticket. The ticket leaves out "7:30", but doesn't name these.
2. **In a script without spaces, forgetting wins the crown.** For `我今天想吃苹果和香蕉`, Bo's `我想吃苹果` only leaves words out. It has 25 invention, and beats Cy's real mishearing, `我想吃糖果`, at 5.
3. **Typing "???" can win the crown.** After "the cat sat on the mat", Bo's "the bat sat on the hat" has 10 invention. Cy's "???" has 11.
4. **A double click on Take back erases two guests' sealed words,** with no question and no Undo. Both have to type again.
5. **A tie between alignments can decide the crown.** "buy cream cake" heard as "buy a cake" costs 18 either as a change or as a loss and a new word. The page gives it 18 invention, which beats the next guest's "buy a lake" at 5. With "butter" for "cream" it has 3, and loses.
6. **One slip can turn a loss into invention.** "she sells sea shells now" heard as "she sells now" has none. Heard as "she sells how" it has 8, of which 3 is for "shells → sells", though "sells" was said.
7. **A round that's just been revealed can be lost.** Killing the browser two seconds after the reveal lost the round and its turns. With storage full, the page warns that it couldn't save, but still clears the saved turns, so a reload loses the round.
8. **A save that's cut short opens as the first example,** with no word that an evening couldn't be read.
9. **The largest evening of nothing but two-digit numbers is slow.** Its first tally froze the page for 22 seconds, and a keystroke took 2, even in a name. With prose, those took 2 and 0.3.

## 2027-01-08, at ec1b96f

This looked where the review above didn't, and found two more bugs. The backward arrow above is still unfixed.

### What was tried

All of it was on the built page, in Chromium, with its real clock.

- About 230 turns of the table back to the first seat, most of them at chosen times after the page loaded.
- 3,000 random clicks and entries across two tabs. After each, the beads had the saved words of the round on show.
- Undo behind an open dialog, eight Undos at once, and a guest who misses a round and comes back.
- Emulated touch, reordering by finger and by keyboard, an input method at the length limits, and small and sideways screens.
- Back, Forward and a reload at a link's question, storage that's turned off, and Copy link over plain HTTP.
- Sorting the standings of a full table, the longest sentences in capitals, and about 20 more pairs by hand.

### Bugs

**1. A next round calls the wrong guests if they change while its dialog is open, before anyone has typed.**

- **Input.** Ann has "a big cat", Bo "a pig bat" and Cy "a wig hat". Under Guests, remove Bo, and press Next round. Seeing that Bo is missing from the list, press Undo, which is still offered beside the dialog. Then take the turns.
- **Right answer.** The page calls Bo, Cy and Ann. README.md says that it calls the latest round's guests, and that they're only "settled once its first turn is typed or sat out". It does call those three if the dialog is closed and opened again after the Undo.
- **What it did.** Bo was back in round 1, but the page called Cy and Ann, and never Bo. He could only join as a newcomer, so the Evening tab had two rows named Bo, with his figures split between them.
- **From another tab too.** With the dialog open and nothing typed, remove Bo in a second tab. The first tab still called him, and he was in the revealed round.

**2. Turning back to the first seat sometimes panics.** It's rare, and nothing is lost.

- **Input.** Open a round of 12 guests, with "cat sat", "cat mat", "cat hat" and so on. Choose the last guest in the Story, and let the table stop. Between 3.4 and 3.9 seconds after the page loaded, choose the first guest.
- **Right answer.** The table turns to the first seat, with no error.
- **What it did.** In 10 of 110 tries, the page showed "Something went wrong." and logged "index out of range". It then went on working.
- **To repeat it.** It depends on the times of the animation's frames. It happened when the turn had frames at 3779.9 and 4679.9 ms, or at 3540.9 and 4440.9. It didn't happen in 120 tries from the last of the first example's eight guests.

### For the owner to decide

Each of these was seen. Prices are the default ones.

1. **A guest who is removed from one round can't come back as themselves, and can lose the lead by it.** Bo wins round 1, isn't in round 2, which Cy wins, and joins round 3 by name and wins it. The tally has two Bos with a crown each, and Cy leads with one crown and more invention. Nothing warns of it, and the rows can't be merged.
2. **Greek in capitals is blamed, though capitals are free.** Greek leaves its accents off capitals, so `καλημέρα φίλε` typed as `ΚΑΛΗΜΕΡΑ ΦΙΛΕ` keeps 0 of 2 words, has 2 invention, and is crowned.
3. **The limits that README.md gives can crown a perfect listener.** "go home. now eat" typed as "go home.now eat" has 15 invention, and "I have 100 cats" as "I have one hundred cats" has 30. Each beat a real mishearing at 5. "we're" typed as "we´re" has 5.
4. **Take back also erases what the current guest has typed,** with no question. So one press costs two guests their words.
5. **The Standings tab shows who is crowned while the show is still at its first seat,** though the Evening tab waits for the ending.
