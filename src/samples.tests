// The sample menu, for the other tests.
import ./menu { Dish, Menu }
import ./menu_file

pub const diner_file: [u8] = embed "../diner.menu"

pub fn diner() -> Menu {
  menu_file.parse(diner_file.utf8_lossy()) catch e { panic("diner.menu: {e.message}") }
}

pub fn dish(code: Str) -> Dish { diner().dish(code) else panic("the diner has no {code}") }
