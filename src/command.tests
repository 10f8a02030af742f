// Runs the real main on a simulated machine that has the sample menus, for the other tests.
import server/scenarios
import ./main
import ./samples

// Leaving off any of its ingredients looks like one of the command's options.
const deli_file = """
  stations = Deli
  [ingredients]
  h = ham
  hh = half and half
  help = second helping
  ask = ask sauce
  [dish sw]
  name = sandwich
  station = Deli
  comes with = h hh help ask
  """

pub fn with_tool(scene: fn()) {
  slaw_file = samples.tavern_file.replace("[option side ff]", "[option side slaw]")
  ranch_file = samples.canteen_file.replace("ready = ff slaw sal pot", "ready = ff ranch")
  chili_file = samples.chili_file()
  files: List<(Str, [u8])> = [
    ("diner.menu", samples.diner_file),
    ("cafe.menu", samples.cafe_file.bytes),
    ("tavern.menu", samples.tavern_file.bytes),
    ("slaw.menu", slaw_file.bytes),
    ("canteen.menu", samples.canteen_file.bytes),
    ("ranch.menu", ranch_file.bytes),
    ("chili.menu", chili_file.bytes),
    ("deli.menu", deli_file.bytes),
    ("bad.menu", "\nonion".bytes),
  ]
  scenarios.run(main.main, autostart: false, files: files, scene)
}
