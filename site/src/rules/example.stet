// The kitchen that a first visit shows. It has a few things wrong with it on purpose.
import ./brush { Brush }
import ./cooler { Cooler }
import ./food { Food }
import ./racks { Rack }
import ./spaces { Bin, BinSize, Lease }
import ./tenants { BinCount, Name, Tag, Tenant }

data Business {
  name: Name,
  tag: Tag,
  peak_bins: BinCount,
  bins: List<(Text, Food, BinSize)>,
  empty: List<Text> = [],
}

const businesses: List<Business> = [
  Business {
    name: "Bao House",
    tag: "Bao",
    peak_bins: 6,
    empty: ["A3-1"],
    bins: [
      ("A1-1", :ready, :pan), ("A1-2", :ready, :pan), ("A2-1", :produce, :tub),
      ("A4-1", :whole_cuts, :pan), ("A5-1", :ground_meat, :tub),
    ],
  },
  Business {
    name: "Cluck Truck",
    tag: "Cluck",
    peak_bins: 6,
    empty: ["A4-2"],
    bins: [
      ("A1-3", :ready, :pan), ("A2-2", :poultry, :tub), ("A3-3", :produce, :tub),
      ("A4-3", :poultry, :tub), ("A5-3", :poultry, :bucket),
    ],
  },
  Business {
    name: "Green Fork Salads",
    tag: "Green",
    peak_bins: 8,
    empty: ["A4-4"],
    bins: [
      ("A1-4", :ready, :pan), ("A2-4", :produce, :tub), ("A3-4", :produce, :tub),
      ("A5-2", :produce, :tub), ("A5-4", :produce, :bucket),
    ],
  },
  Business {
    name: "Marea Ceviche",
    tag: "Marea",
    peak_bins: 5,
    bins: [
      ("B1-1", :ready, :pan), ("B2-1", :seafood, :tub), ("B3-1", :produce, :pan),
      ("B4-1", :seafood, :tub), ("B5-1", :seafood, :bucket),
    ],
  },
  Business {
    name: "Smoke & Oak",
    tag: "Smoke",
    peak_bins: 5,
    bins: [
      ("C1-3", :ready, :pan), ("C2-3", :whole_cuts, :tub), ("C3-2", :whole_cuts, :tub),
      ("C4-1", :whole_cuts, :bucket), ("C4-2", :poultry, :tub),
    ],
  },
  Business {
    name: "Sugarloaf Bakery",
    tag: "Sugar",
    peak_bins: 6,
    empty: ["B4-2"],
    bins: [
      ("B1-2", :eggs, :pan), ("B1-3", :ready, :tub), ("B2-2", :ready, :pan), ("B2-3", :ready, :pan),
      ("B3-3", :produce, :pan), ("B4-3", :eggs, :tub),
    ],
  },
  Business {
    name: "Tamales Lupita",
    tag: "Lupita",
    peak_bins: 4,
    bins: [
      ("B1-4", :ready, :pan), ("B3-4", :ground_meat, :tub), ("B5-3", :poultry, :tub),
      ("B5-4", :produce, :tub),
    ],
  },
  Business {
    name: "Zest Juice Bar",
    tag: "Zest",
    peak_bins: 5,
    empty: ["C3-1"],
    bins: [
      ("C1-1", :ready, :tub), ("C1-2", :ready, :tub), ("C2-1", :produce, :tub),
      ("C2-2", :produce, :bucket),
    ],
  },
]

pub fn example_cooler() -> Cooler {
  var cooler = Cooler { ..Cooler.blank(), rent: 2400 }
  cooler.put_rack(Rack { ..Rack.standard(:a), name: "Left wall" })
  cooler.put_rack(Rack { ..Rack.standard(:b), name: "Back wall" })
  cooler.put_rack(Rack { letter: :c, name: "By the door", columns: 3, shelves: [12, 12, 18, 18] })
  for id, business in businesses {
    cooler.put_tenant(Tenant {
      id,
      name: business.name,
      tag: business.tag,
      peak_bins: business.peak_bins,
    })

    for code in business.empty { paint(edit cooler, code, :lease(Lease { tenant: id })) }
    for (code, food, size) in business.bins {
      paint(edit cooler, code, :lease(Lease { tenant: id, bin: Bin { food, size } }))
    }
  }

  for code in ["B2-1", "C3-3"] { paint(edit cooler, code, :tray) }

  cooler
}

fn paint(edit cooler: Cooler, code: Str, brush: Brush) {
  at = cooler.spaces.find_where(space => space.place.code() == code) else panic("no such space")
  cooler.paint(at, brush)
}
