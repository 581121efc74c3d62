import ./helpers { header, real_header, scattered, star }

fn complaint(text: Str, units: Units = :natural) -> Text {
  _ = parse(text, units) catch e { return "{e}" }
  "none"
}

test "columns are found by name, and others are ignored" {
  expect parse("name,vx,vy,vz,x,y,z,mass\r\nSol, 4,5,6,1,2,3e0,0.5\r\n", :natural)
    == [Star { mass: 0.5, position: vec3(1.0, 2.0, 3.0), velocity: vec3(4.0, 5.0, 6.0) }]
}

test "spaces around a name or a number are ignored" {
  expect parse("mass, x, y, z, vx, vy, vz\n1 , 2, 0, 0, 0, 0, 0\n", :natural)[0].position.x == 2.0
}

test "a star that's written reads back exactly" (star: Star) {
  if star.is_finite() {
    expect parse("id,{columns(:natural)}\n{star.cells(0, :natural)}\n", :natural) == [star]
  }
}

test "in real units, only its velocity's last digit may change" (seed: Int) {
  [one] = scattered(1, seed) else panic("there's one star")
  found = parse("id,{columns(:real)}\n{one.cells(0, :real)}\n", :real)[0]
  expect found.mass == one.mass and found.position == one.position
  expect (found.velocity - one.velocity).length() <= 2.0 * F64.epsilon() * one.velocity.length()
}

test "a file with no stars is refused" { expect parse(header, :natural) fails NoStars {} }

test "a mass has to be a number above 0" {
  mass = each("0", "-1", "nan", "inf", "1e999", "heavy", "")
  expect complaint("{header}1,0,0,0,0,0,0\n{mass},1,0,0,0,0,0\n").contains("line 3")
}

test "a coordinate has to be a finite number" {
  x = each("nan", "-inf", "1e999", "")
  expect complaint("{header}1,{x},0,0,0,0,0\n").contains("line 2")
}

test "a missing column or cell is refused" {
  expect complaint("mass,x,y,z,vx,vy\n1,0,0,0,0,0\n").contains("vz")
  expect complaint("{header}1,0,0\n").contains("line 2")
}

// At 1 pc from one solar mass, a circular orbit's speed is 0.0655814 km/s, and 1 where G is 1.
test "in real units, only the velocity is converted" {
  [found] = parse("{real_header}0.1,1.1,2.2,3.3,0.0655814,-0.655814,6.55814\n", :real) else {
    panic("there's one star")
  }

  expect found.mass == 0.1 and found.position == vec3(1.1, 2.2, 3.3)
  expect (found.velocity - vec3(1.0, -10.0, 100.0)).length() < 1e-4
}

test "a bad number in real units is refused, by its column's name" {
  expect complaint("{real_header}0,0,0,0,0,0,0\n", :real)
    == "mass_msun: has to be finite and above 0, on line 2"
  expect complaint("{real_header}1,0,0,0,0,inf,0\n", :real).starts_with("vy_kms")
}

test "a file in the other units is refused, with or without stars" {
  rows = each("", "1,0,0,0,0,0,0\n")
  comma = each(",", " , ")
  expect complaint((real_header + rows).replace(",", comma), :natural)
    == "its columns are in real units, so it needs --real-units"
  expect complaint((header + rows).replace(",", comma), :real)
    == "its columns are in units where G is 1, so leave out --real-units"
}

test "no column stands in for the other units' one" {
  (units, own, other) =
    each((Units.natural, header, real_header), (Units.real, real_header, header))
  swapped = each(0..7)
  var names = own.trim().split(',').map(name => "{name}")
  missing = replace(edit names[swapped], other.trim().split(',').list()[swapped])
  expect complaint("{names.join(",")}\n1,0,0,0,0,0,0\n", units).starts_with("{missing}:")
}

test "a file with both units' columns is read by the run's own" {
  text = "{header.trim()},{real_header}1,2,0,0,0,0,0,3,4,0,0,0,0,0\n"
  expect parse(text, :natural) == [star(1.0, [2.0, 0.0, 0.0])]
  expect parse(text, :real) == [star(3.0, [4.0, 0.0, 0.0])]
}

test "damaged input gives finite stars or is refused" (position: u8, new_byte: u8?) {
  var input = copy "{header}1,0.5,-2,3e10,0,0,0\n\"2\",1,1,1,1,1,1\n".bytes
  index = Int(position) % input.size
  if new_byte is some(byte) { input[index] = byte } else { input.truncate(index) }
  found = parse(input.utf8_lossy(), :natural) catch _ { return }
  expect found.all(star => star.is_finite())
}

test "stars can be centered, even if a mass times a distance would overflow" {
  mass = each(1.0, 1e200)
  far = F64(2).powi(500)
  pair = [
    star(mass, [0.0, 5.0, 0.0], [7.0, 0.0, 0.0]),
    star(mass, [2.0 * far, 5.0, 0.0], [9.0, 0.0, 0.0]),
  ]
  expect centered(pair) == [
    star(mass, [-far, 0.0, 0.0], [-1.0, 0.0, 0.0]),
    star(mass, [far, 0.0, 0.0], [1.0, 0.0, 0.0]),
  ]
}
