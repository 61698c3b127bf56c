// The ninth stop, where a numbered market is chosen.
import ./branch/numbered { MarketSize, Numbered, last_number, parse_number }
import ./game
import ./progress
import ./titled_dialog { TitledDialog }

var is_open = false

pub fn open() { @is_open = true }

pub view BranchLine() {
  if @is_open {
    <TitledDialog
      title="Branch line"
      class="branch-line"
      aria-label="Choose a market"
      on.close={@is_open = false}
    >
      <Chooser/>
    </TitledDialog>
  }
}

fn suggestion(size: MarketSize) -> Int {
  progress.branch_ledger.lowest_uncleared(size)?.number else 1
}

view Chooser() {
  var size = if game.stop is :branch(current) { current.size } else { MarketSize.quiet }

  // The field follows the size's suggestion until something's typed in it.
  var typed: Text? = none
  live number = @typed else "{suggestion(@size)}"
  var is_refused = false

  fn choose() {
    if parse_number(@number.trim()) is some(chosen) {
      game.open_market(:branch(Numbered { size: @size, number: chosen }))
      @is_open = false
    } else {
      @is_refused = true
      Window.focus("market-number")
    }
  }

  <form on.submit={choose()}>
    <div class="sizes" role="radiogroup" aria-label="Size">
      for choice in MarketSize.all {
        <SizeChoice size={choice} is_chosen={choice == @size} on.choose={@size = choice}/>
      }
    </div>
    <div class="going">
      <label>
        "Number"
        <input
          id="market-number"
          inputmode="numeric"
          autocomplete="off"
          aria-invalid={@is_refused}
          aria-describedby="refusal"
          value={@number}
          on.input={(@typed, @is_refused) = (copy value, false)}
        />
      </label>
      <button class="primary">"Open market"</button>
    </div>
    <p id="refusal" role="alert">
      if @is_refused { "Choose a number from 1 to {last_number}." }
    </p>
  </form>
}

view SizeChoice(size: MarketSize, is_chosen: Bool, on.choose) {
  live tally = progress.branch_ledger.tally(size)

  <label class="size" data-size={size.name}>
    <input
      type="radio"
      name="size"
      aria-label={size.title}
      aria-describedby="about-{size.name}"
      checked={is_chosen}
      autofocus={is_chosen}
      on.change={on.choose()}
    />
    <b>{size.title}</b>
    <span class="about" id="about-{size.name}">
      <small>"{size.awnings} awnings. Try number {suggestion(size)}."</small>
      <span class="count">"{@tally.cleared} cleared, {@tally.without_hints} without hints"</span>
    </span>
  </label>
}
