test "a change through one name is seen through another" {
  sharing = each(
    "b = a",
    "b = [a][0]",
    "b, c = a, 1",
    "c = b = a",
    "c = 1, a\n_, b = c",
    "b = 0 or a",
    "b = a if a else []",
    "b = ([] + [a])[:][0]",
    "b = (2 * [a])[0]",
    "c = \{}\nc[0] = a\nb = c[0]",
    "c = []\nc += [a]\nb = c[0]",
    "c = []\nc[:] = [a]\nb = c[0]",
    "c = \{}\nc |= [(0, a)]\nb = c[0]",
    "b = [x for x in [a]][0]",
    "c = []\nfor x in [1, 2]:\n  b = c\n  c = a",
  )

  change = each("b[0] = 2", "del b[0]", "b += [1]", "b *= 2", "b[0] += 1")
  expect are_tied("a = [1]\n{sharing}\n{change}\nd = a[0]")
}

test "separate objects stay apart" {
  separate = each("b = [1]", "b = a[:]", "b = a + a", "b = [x for x in a]", "b, a = [1], [2]")
  expect not are_tied("a = [1]\n{separate}\nb[0] = 2\nd = a[0]")
}

expect are_tied("row = [1]\ngrid = [[row]]\nrow[0] = 2\nshown = f'\{grid}'")

test "a dict's key is a string wherever it's read, whatever is stored under it" {
  filling = each(
    "d = \{'a': bag}",
    "d = \{c: bag for c in 'ab'}",
    "d = \{}\nd['a'] = bag",
    "d = \{}\nd.setdefault('a', bag).append(1)",
  )

  source = each("d.items()", "sorted(d.items())", "zip(d, d.values())")
  start = "bag = [1]\n{filling}\nfor key, item in {source}:\n"
  expect not are_tied("{start}  title = key.upper()\n  last = item.pop()")
  expect are_tied("{start}  size = len(item)\n  last = bag.pop()")

  function = "def f(key: str, item):\n  title = key.upper()\n  last = item.pop()"
  expect not ends_tied(function, "{start}  f(key, item)")
}

test "a key that could change is still followed" {
  filling = each("d[it] = 1", "d.setdefault(it)", "d.update([(it, 1)])", "d |= \{it: 1}")
  expect are_tied("it, d = iter('ab'), \{}\n{filling}\nkey, = d\na = next(key)\nb = next(it)")
}
