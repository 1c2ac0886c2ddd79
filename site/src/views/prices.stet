// The scoring, in words, with a slider for each price.
import /site/src/rules/scoring { Price, Scoring, highest_price }
import /site/src/state/game

pub view Prices() {
  <div class="prices stack">
    <p>
      "Each version is lined up with the one before it in the way that costs least at these prices. Words stay in order, and one can split into two or three, or be joined from as many."
    </p>
    <Slider title="Letter" price={game.scoring.letter} on.set={game.set_price(:letter, value)}>
      "For each letter swapped, added or dropped in a misheard word."
    </Slider>
    <Slider title="Sound step" price={game.scoring.sound} on.set={game.set_price(:sound, value)}>
      "Hearing a close sound, such as b for p or one vowel for another, is one step. Any other sound swapped, added or dropped is two."
    </Slider>
    <Slider title="Gap" price={game.scoring.gap} on.set={game.set_price(:gap, value)}>
      "For each space that opens in a split, or closes in a join."
    </Slider>
    <Slider title="Stray letter" price={game.scoring.stray} on.set={game.set_price(:stray, value)}>
      "For each letter of a word that vanishes, or appears from nowhere."
    </Slider>
    <p>"A word that survives is free. So are capitals, and the punctuation around a word."</p>
    <p>
      "Punctuation inside a word parts it as a space would, and is free too. But one apostrophe, one full stop, or one mark between two digits stays in its word, and counts as a letter."
    </p>
    <p>
      "A whole number from 0 to 99 in figures counts as its English name, and an “&” by itself counts as “and”. So “21” is the two words of “twenty-one”."
    </p>
    <div>
      <button disabled={game.scoring == Scoring {}} on.click={game.reset_prices()}>
        "Reset the prices"
      </button>
    </div>
  </div>
}

view Slider(title: Str, price: Price, on.set: Price, children: view()) {
  <label>
    <span>{title}</span>
    <input
      type="range"
      aria-label={title}
      min="1"
      max={highest_price}
      value={price}
      on.input={on.set(value)}
    />
    <b class="number">{price}</b>
    <small>children()</small>
  </label>
}
