import ./samples { sketch }

const piping = """
  fluid sea
  main feed carries sea
  main product carries sea
  drain sump air-gap
  point a b c
  unit 1
  mode run

  """

// Traces the first flow, and returns its valves and pumps, or else why it can't be traced.
fn traced(statements: Str) -> Text {
  plant = sketch(piping + statements)
  route = trace_flow(plant, plant.modes[0], plant.modes[0].flows[0]) catch problem {
    return problem.message
  }

  route.parts.filter(part => plant.is_device(part)).map(part => plant.name_of(part)).join(" ")
}

const two_ways = "valve x feed a; valve y a b; valve z b product; valve bypass product a; "

test "a flow takes the way with the fewest valves and pumps, either way through a valve" {
  expect traced(two_ways + "flow sea from feed to product") == "x bypass"
  expect traced(
    "valve x feed a; pipe a b; pipe b c; pipe c product; valve y a product; flow sea from feed to product"
  ) == "x"
}

test "a flow passes the points and valves that it names, in order" {
  expect traced(two_ways + "flow sea from feed via b to product") == "x y z"
  expect traced(two_ways + "flow sea from feed via y to product") == "x y z"
  expect traced(two_ways + "flow sea from feed via b a to product")
    == "there's no route from 'feed' to 'b'"
}

test "a flow doesn't run backward through a pump, or out of an air gap" {
  expect traced("pump p a feed; valve x a product; flow sea from feed to product")
    == "there's no route from 'feed' to 'product'"
  expect traced("valve x feed sump; valve y sump product; flow sea from feed to product")
    == "there's no route from 'feed' to 'product'"
  expect traced("valve x feed sump; flow sea from feed to sump") == "x"
}

test "a flow goes on from a closed drain to a main or a drain, but not into a unit" {
  sewer = "drain sewer carries sea; valve x feed sewer; flow sea from feed via sewer to "
  expect traced(sewer + "product; valve y sewer product") == "x y"
  expect traced(sewer + "sump; pump y sewer sump") == "x y"
  expect traced(sewer + "sump; pump y sewer a; valve z a sump")
    == "there's no route from 'sewer' to 'sump'"
}

test "a flow doesn't double back out of a dead end" {
  expect traced(
    "valve x feed a; valve y a b; valve z a product; flow sea from feed via b to product"
  ) == "there's no route from 'b' to 'product'"
}

test "a loop comes back by another way" {
  expect traced("pump p feed a; valve x a b; valve y b feed; flow sea from feed via p to feed")
    == "p x y"
  expect traced("valve x feed a; flow sea from feed via x to feed")
    == "there's no route from 'x' to 'feed'"
}

test "the engineer chooses between equally short routes" {
  spared = "pump duty feed a; pump spare feed a; valve x a product; "
  expect traced(spared + "flow sea from feed to product")
    == "there are equally short routes from 'feed' to 'product', with and without 'spare'. Choose one by adding to the flow's via"
  expect traced(spared + "flow sea from feed via spare to product") == "spare x"
}

test "a locked-open valve counts as one valve, and a via may name it" {
  sides = "valve w feed a; valve x a product; valve y feed b; valve z b product; locked-open w; "
  expect traced(sides + "flow sea from feed to product")
    .starts_with("there are equally short routes from 'feed' to 'product'")
  expect traced(sides + "flow sea from feed via w to product") == "w x"
  expect traced(two_ways + "locked-open y z; flow sea from feed to product") == "x bypass"
}

test "a ring of plain pipe isn't a choice" {
  expect traced(
    "valve x feed a; pipe a b; pipe a b; valve y b product; flow sea from feed to product"
  ) == "x y"
}

// The flow goes out to `far` by one side of the ring, and has to come back by the other.
fn round_ring(sides: (Str, Str), statements: Str) -> Text {
  pipes = "pipe a {sides.0}; pipe {sides.0} far; pipe a {sides.1}; pipe {sides.1} far"
  traced("point far; valve x feed a; {pipes}; {statements}")
}

test "the engineer chooses a side of a ring of pipe, if that decides which valve opens" {
  sides = each(("b", "c"), ("c", "b"))
  outlets = "valve y b product; valve z c product; "
  expect round_ring(sides, outlets + "flow sea from feed via far to product")
    .starts_with("there are equally short routes from 'far' to 'product'")
  expect round_ring(sides, outlets + "flow sea from feed via b far to product") == "x z"
  expect round_ring(sides, outlets + "flow sea from feed via c far to product") == "x y"
}

test "a flow doesn't go the long way because it took the wrong side of a ring" {
  outlets = "valve y b product; " + each("", "point d; valve u far d; valve v d product; ")
  expect round_ring(("b", "c"), outlets + "flow sea from feed via far to product")
    == "the route from 'far' to 'product' depends on which way the flow came. Choose that by adding to the flow's via"
  expect round_ring(("b", "c"), outlets + "flow sea from feed via c far to product") == "x y"
}

const tee = "valve x feed a; valve y a product; "

test "a flow that would escape to another main or a drain is refused" {
  expect traced(tee + "pipe a b; pipe b sump; flow sea from feed to product")
    == "this flow can't be contained: no valve shuts 'a' off from 'sump'"
  expect traced(tee + "main other carries sea; pump p other a; flow sea from feed via a to product")
    == "this flow can't be contained: no valve shuts 'a' off from 'other'"
}

test "a flow takes a longer way round a point that it would escape from" {
  detour = "pipe a sump; valve u feed b; valve v b c; valve w c product; "
  expect traced(tee + detour + "flow sea from feed to product") == "u v w"
}

test "a flow may be open to an outlet that another flow of the mode names" {
  expect traced(tee + "pipe a sump; flow sea from feed to product; flow sea from feed to sump")
    == "x y"
}

test "a locked-open valve doesn't contain a flow" {
  run = tee + "main other carries sea; drain sewer carries sea; flow sea from feed to product; "
  outlet = each("sump", "sewer", "other")
  escapes = "this flow can't be contained: no valve shuts 'a' off from '{outlet}', with"
  expect traced(run + "valve z {each("a {outlet}", "{outlet} a")}; locked-open z")
    == "{escapes} 'z' locked open"

  branch = run + "valve u a b; pump p c b; valve z c {outlet}; "
  expect traced(branch + "locked-open z u") == "{escapes} 'u', 'z' locked open"
  expect traced(branch + "locked-open {each("u", "z")}") == "x y"
}

test "a locked-open valve doesn't contain a flow at its source or its destination" {
  (main, outlet) = (each("feed", "product"), each("sump", "other"))
  expect traced(
    tee
      + "main other carries sea; valve z {main} {outlet}; locked-open z; flow sea from feed to product"
  )
    == "this flow can't be contained: no valve shuts '{main}' off from '{outlet}', with 'z' locked open"
}

test "a flow takes a longer way round a locked-open valve that it would escape by" {
  detour = "valve z a sump; locked-open z; valve u feed b; valve v b c; valve w c product; "
  expect traced(tee + detour + "flow sea from feed to product") == "u v w"
}

test "a locked-open valve may lead to what the mode names, or to what's piped to that" {
  run = tee + "flow sea from feed to product; "
  expect traced(run + "valve z a sump; locked-open z; flow sea from feed to sump") == "x y"
  expect traced(run + "main tank carries sea; pipe tank feed; valve z b tank; locked-open z")
    == "x y"
}

test "a flow doesn't escape by what empties its air gap" {
  sump_pump = "drain outfall air-gap; pump p sump outfall; "
  expect traced(sump_pump + "valve x feed sump; flow sea from feed to sump") == "x"
}

test "a flow only runs through a main that it names, or that's piped to one" {
  header = "main header carries sea; valve y header product; "
  expect traced(header + "valve x feed header; flow sea from feed to product")
    == "this flow would have to run through 'header'. If it's meant to, add that to its via"
  expect traced(header + "valve x feed header; flow sea from feed via header to product") == "x y"
  expect traced(
    header + "valve x feed header; locked-open x; flow sea from feed via header to product"
  ) == "x y"
  expect traced(header + "pump p feed header; flow sea from feed to product") == "p y"
}

// Whether the named parts are a path from the feed to the product, by `a` and then `b`.
fn is_path(names: Str) -> Bool {
  plant = sketch(
    piping + two_ways + """
      pump on a b; pump back b a; valve spill a sump; valve suck sump b; valve early feed b
      flow sea from feed via a b to product
      """
  )
  parts = names.words().map(name => {
    if plant.points.find_where(point => point.name == name) is some(at) {
      return Part.point(PointId(at))
    }

    Part.link(LinkId(plant.links.find_where(link => link.name == name) else panic("it's declared")))
  })

  is_path_for(plant, plant.modes[0].flows[0], parts)
}

test is_path {
  "feed x a y b z product"               => true
  "feed x a on b z product"              => true
  ""                                     => false
  "a y b z product"                      => false
  "feed x a y b"                         => false
  "feed x a b z product"                 => false
  "feed x a y on b z product"            => false
  "feed x a z b z product"               => false
  "feed x a back b z product"            => false
  "feed x a spill sump suck b z product" => false
  "feed x a bypass product"              => false
  "feed early b y a bypass product"      => false
}
