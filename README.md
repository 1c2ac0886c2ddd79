# Threads of a Whisper

A page for the end of a whispering game. Each guest types what they thought they heard, and the page weaves the words round a table as threads. A thread stays gold until it's misheard, forks when a word splits, frays when one vanishes, and starts from a green spark when one appears from nowhere.

- **New game** goes from hand to hand, so that everyone types in secret. It seats 12 guests, with 140 characters each. Its reveal replaces the game on the table.
- **Play** turns the table, morphs the sentence from seat to seat, and crowns the most inventive listener.
- Point at a word, or click it, to follow its thread. Choose a guest to see each of their changes and its cost. **Unrolled** lays the threads flat, which suits a phone or a long sentence.
- The tabs let you correct and reorder the guests, compare them, and set the scoring's prices.
- The game is saved in your browser, and **Copy link** puts all of it in a link. Nothing is sent to a server.

It's written in Stet, whose pages are experimental, and it has only been tried in Chromium.

    stet run --watch    # serves the page
    stet test           # runs the tests
    stet prove          # proves the claims

In site/src, rules/ aligns the versions, drawing/ works out shapes and colors, state/ holds what changes, and views/ shows it.

## The rules

These are proved for every input and every set of prices, in each call that returns. That the code never panics isn't proved.

1. **A seat has exactly the words that its guest typed, in order.** So do the changes that arrive there, and those that leave. Words are what Stet's `unicode.words` finds between spaces. Drawing them as beads and threads is only tested.
2. **No alignment costs less than the one that's found.** An alignment keeps the words in order, and each word is kept, changed, lost, added, split into two or three, or joined from two or three. Distances between spellings and between sounds are proved to be the fewest steps. That a change is charged as the Scoring tab describes, and that the sums on the page add up, is only tested.
3. **Identical neighbors have no changes, and their listener has no blame.** Any listener whose words are spelled differently gets some. Leaving capitals and surrounding punctuation out of a spelling is only tested.
4. **The crown goes to everyone who has the highest invention, if that's above zero.** It never goes to the first whisperer, or to someone who typed the same as their neighbor. What counts as invention is only tested.

Everything else that you see is only tested: the guesses at sounds, the colors, the morph, the standings, the controls, saving and links.

## Choices that the brief left open

- **Blame** is the cost of a listener's alignment. **Invention** is that without the words they simply lost, so nobody is crowned for forgetting.
- Where several alignments cost the least, the same one is always chosen. Blame doesn't depend on which, but invention can.
- A guest who has typed nothing is skipped, and the next is compared with the last who did.
- Sounds are guessed from English spelling, with no dictionary. Other scripts are compared by their letters, and a sentence with no spaces is one word.
- Close sounds are those of one family: the vowels; b p; d t; g k; f v th; s z sh ch j; m n ng; and l r w.
- Punctuation is whatever Unicode calls so, except a minus sign and marks that are read aloud, such as % and &. A mark that stands alone between spaces is a word.

## Stet's parts

The page uses the starter's look, icons, sortable, data_table, zoomable, dialog, toasts, tabs and menus. It leaves out three that might have fitted:

- diff_view finds its own differences, which wouldn't be the scored alignment.
- tooltips would cover the very threads that pointing at a word lights up.
- shortcuts has nothing to do, since the page's only key of its own is Escape, which lets go of a word.
