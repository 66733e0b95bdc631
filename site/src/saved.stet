// The keepsakes, as this browser has them saved.
import storage
import ./booth { Booth }
import ./keepsakes { Keepsakes }
import ./shift { Drink }

live slot = storage.slot("soda-fountain-keepsakes", Keepsakes {}, shows_notice: false)

pub live keepsakes = @slot.value

// The slot can be read again after the next save, but the player may not have seen the notice yet.
pub var shows_loss = false

// Whether the last drink couldn't be saved, and the player hasn't dismissed the warning since.
pub var shows_failure = false

task watch_for_loss {
  run while @slot.is_unreadable

  @shows_loss = true
}

pub fn dismiss_warnings() {
  @shows_loss = false
  @shows_failure = false
}

// Stars and bests are only ever earned by serving a drink, so this is the one moment to save.
pub fn keep(drink: Drink, booth: Booth) {
  // A showing earns nothing.
  proved require not booth.is_showing()

  // A tab that was asleep may not have heard of the damage, which this save would then hide.
  if not @slot.is_unreadable {
    @slot.read_again()
    if @slot.is_unreadable { @shows_loss = true }
  }

  @slot.change(it => {
    it.add_drink(booth.own.setup.level(), drink)
    it.add_result(booth.own.setup, booth.own.shift)
  })

  @shows_failure = @slot.has_failed
}
