def test_cart(self):
    cart = load_cart("ann", db)
    assert cart.size() == 2
    assert cart.total() == price(2, "tea")
    assert cart.owner == "ann"

def test_refund(self):
    refund = pay(load_cart("bob", db), retries=3)
    assert refund.cents == 405
    self.assertEqual(refund.state, DONE)
    if load_cart(guest(), db):
        assert len(log) == 1
    return load_cart("cy")

def test_guest(self):
    assert load_cart(None, db) == load_cart(guest(), db)
