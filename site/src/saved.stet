// The keepsakes, as this browser has them saved.
import storage
import ./day { Day }
import ./keepsakes { Keepsakes }
import ./shift { Drink, Shift }

live slot = storage.slot("soda-fountain-keepsakes", Keepsakes {})

pub live keepsakes = @slot.value

// Stars are only ever earned by serving a drink, so this is the one moment to save.
pub fn keep(drink: Drink, day: Day, shift: Shift) {
  @slot.change(it => {
    it.add_drink(day, drink)
    it.add_result(day, shift)
  })
}
