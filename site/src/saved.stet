// The keepsakes, as this browser has them saved.
import storage
import ./booth { Booth }
import ./keepsakes { Keepsakes }
import ./shift { Drink }
import ./warnings

live slot = storage.slot("soda-fountain-keepsakes", Keepsakes {}, shows_notice: false)

pub live keepsakes = @slot.value

// Only Dismiss ends this warning. The slot can be read again after the next save, but the player
// may not have seen the notice by then.
task warn_if_unreadable {
  run while @slot.is_unreadable

  warnings.raise(:unreadable)
}

// Stars and bests are only ever earned by serving a drink, so this is the one moment to save.
pub fn keep(drink: Drink, booth: Booth) {
  // A showing earns nothing.
  proved require not booth.is_showing()

  // A tab that was asleep may not have heard of the damage, which this save would then hide.
  if not @slot.is_unreadable {
    @slot.read_again()
    if @slot.is_unreadable { warnings.raise(:unreadable) }
  }

  @slot.change(it => {
    it.add_drink(booth.own.setup.level(), drink)
    it.add_result(booth.own.setup, booth.own.shift)
  })

  if @slot.has_failed { warnings.raise(:unsaved) } else { warnings.withdraw(:unsaved) }
}
