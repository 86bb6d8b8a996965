def test_cart(self):
    cart = load_cart("ann")
    self.assertEqual(cart.size(), 2)
    self.assertEqual(cart.total(), price(2, "tea"))
    self.assertEqual(cart.owner, "ann")

def test_refund(self):
    refund = pay(load_cart("bob"), retries=3)
    self.assertEqual(refund.cents, 450)
    self.assertEqual(refund.state, DONE)
    if load_cart(guest()):
        self.assertEqual(len(log), 1)
    return load_cart("cy")

def test_guest(self):
    self.assertEqual(load_cart(None), load_cart(guest()))
