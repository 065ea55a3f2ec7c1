// Plays a short meeting, and prints an SVG picture of each moment in it. The members who have just
// arrived or changed seats are orange.
import markup
import stage { Extent, Layout, Member, Ratio, Rules, Tile, arrange_featuring }

const rules = Rules {
  narrowest: Ratio { width: 4, height: 3 },
  widest: Ratio { width: 16, height: 9 },
  min_width: 120,
  min_height: 70,
  gap: 6,
}

const laptop = Extent { width: 520, height: 300 }
const phone = Extent { width: 260, height: 300 }

data Scene {
  caption: Text,
  members: List<Member<Text>>,
  window: Extent = laptop,
  featured: List<Text> = [],
  shape: Ratio? = none,
  page: Size = 0,
}

fn story() -> List<Scene> {
  names = "Ada Ben Cy Dee Eli Flo Gus Hal Ivy Jo Kit Lou Max Nia Oz Pam Quin Ray Sol"
  everyone = names.words().map(name => Member<Text> { id: name })
  stayers = everyone.filter(member => member.id != "Cy")
  speaking = stayers.map(member => Member<Text> { ..member, priority: Int(member.id == "Ray") })
  [
    Scene { caption: "Three meet", members: everyone[..3] },
    Scene { caption: "Four more join", members: everyone[..7] },
    Scene { caption: "The crowd outgrows the window", members: everyone },
    Scene { caption: "Cy leaves", members: stayers },
    Scene { caption: "Ray speaks up from the second page", members: speaking },
    Scene { caption: "The second page", members: speaking, page: 1 },
    Scene { caption: "Ada presents", members: speaking, featured: ["Ada"] },
    Scene { caption: "Ben takes over", members: speaking, featured: ["Ben"] },
    Scene { caption: "The same on a phone", members: speaking, featured: ["Ben"], window: phone },
    Scene { caption: "Dee interviews Ben", members: speaking, featured: ["Dee", "Ben"] },
    Scene { caption: "Ada joins the panel", members: speaking, featured: ["Dee", "Ben", "Ada"] },
    Scene {
      caption: "Eli shares a phone screen",
      members: speaking,
      featured: ["Eli"],
      shape: Ratio { width: 9, height: 16 },
    },
  ]
}

fn draw_tile(tile: Tile<Text>, previous: Layout<Text>) -> Html {
  has_stayed = previous.tiles.any(was => was.id == tile.id and was.seat == tile.seat)
  color = if has_stayed { "#3d6b99" } else { "#c8641e" }
  rect = tile.rect
  """
    <rect x="{rect.x}" y="{rect.y}" width="{rect.width}" height="{rect.height}" rx="5" fill="{color}"/>
    <text x="{rect.x + rect.width / 2}" y="{rect.y + rect.height / 2 + 6}" text-anchor="middle" fill="white">{tile.id}</text>
    """
}

// The scenes go in three columns.
fn draw_scene(number: Size, scene: Scene, layout: Layout<Text>, previous: Layout<Text>) -> Html {
  tiles = layout.visible(scene.page).map(tile => draw_tile(tile, previous))
  """
    <g transform="translate({20 + number % 3 * 550} {45 + number / 3 * 360})">
    <text y="-16">{scene.caption} (page {scene.page + 1} of {layout.page_count})</text>
    <rect x="-5" y="-5" width="{scene.window.width + 10}" height="{scene.window.height + 10}" rx="8" fill="#1c2128"/>
    {tiles}
    </g>
    """
}

fn main() {
  var layout = Layout<Text>.new(), pictures = List<Html>()
  for number, scene in story() {
    next =
      arrange_featuring(scene.window, rules, scene.members, layout, scene.featured, scene.shape)
    pictures.push(draw_scene(number, scene, next, layout))
    layout = next
  }

  svg: Html = """
    <svg xmlns="http://www.w3.org/2000/svg" width="1660" height="1445" font-family="sans-serif" font-size="18">
    <rect width="100%" height="100%" fill="white"/>
    {pictures}
    </svg>
    """
  Console.print(svg.text())
}
