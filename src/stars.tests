import ./helpers { star }

const header = "mass,x,y,z,vx,vy,vz\n"

fn complaint(text: Str) -> Text {
  _ = parse(text) catch e { return "{e}" }
  "none"
}

test "columns are found by name, and others are ignored" {
  expect parse("name,vx,vy,vz,x,y,z,mass\r\nSol, 4,5,6,1,2,3e0,0.5\r\n")
    == [Star { mass: 0.5, position: vec3(1.0, 2.0, 3.0), velocity: vec3(4.0, 5.0, 6.0) }]
}

test "spaces around a name or a number are ignored" {
  expect parse("mass, x, y, z, vx, vy, vz\n1 , 2, 0, 0, 0, 0, 0\n")[0].position.x == 2.0
}

test "a star that's written reads back exactly" (star: Star) {
  if star.is_finite() { expect parse("{columns}\n{star.cells(0)}\n") == [star] }
}

test "a file with no stars is refused" { expect parse(header) fails NoStars {} }

test "a mass has to be a number above 0" {
  mass = each("0", "-1", "nan", "inf", "1e999", "heavy", "")
  expect complaint("{header}1,0,0,0,0,0,0\n{mass},1,0,0,0,0,0\n").contains("line 3")
}

test "a coordinate has to be a finite number" {
  x = each("nan", "-inf", "1e999", "")
  expect complaint("{header}1,{x},0,0,0,0,0\n").contains("line 2")
}

test "a missing column or cell is refused" {
  expect complaint("mass,x,y,z,vx,vy\n1,0,0,0,0,0\n").contains("vz")
  expect complaint("{header}1,0,0\n").contains("line 2")
}

test "damaged input gives finite stars or is refused" (position: u8, new_byte: u8?) {
  var input = copy "{header}1,0.5,-2,3e10,0,0,0\n\"2\",1,1,1,1,1,1\n".bytes
  index = Int(position) % input.size
  if new_byte is some(byte) { input[index] = byte } else { input.truncate(index) }
  found = parse(input.utf8_lossy()) catch _ { return }
  expect found.all(star => star.is_finite())
}

test "stars can be centered, even if a mass times a distance would overflow" {
  mass = each(1.0, 1e200)
  far = F64(2).powi(500)
  pair = [
    star(mass, [0.0, 5.0, 0.0], [7.0, 0.0, 0.0]),
    star(mass, [2.0 * far, 5.0, 0.0], [9.0, 0.0, 0.0]),
  ]
  expect centered(pair) == [
    star(mass, [-far, 0.0, 0.0], [-1.0, 0.0, 0.0]),
    star(mass, [far, 0.0, 0.0], [1.0, 0.0, 0.0]),
  ]
}
