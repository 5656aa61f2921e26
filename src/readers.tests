test "joins carry through, and leave other readers apart" {
  (phone, laptop, ann, bob) =
    (Identity("anon-1"), Identity("anon-2"), Identity("ann"), Identity("bob"))
  var readers = Readers()
  _ = readers.join(phone, ann)
  _ = readers.join(laptop, ann)
  expect readers.leader(phone) == readers.leader(laptop)
  expect readers.leader(bob) != readers.leader(ann)
}

test "the larger reader keeps its leader" {
  var readers = Readers()
  pair = readers.join(Identity("anon-1"), Identity("ann"))
  expect readers.join(Identity("anon-2"), Identity("ann"))
    == Join { kept: pair.kept, absorbed: Identity("anon-2") }
}
