// Margins that change over time.
import server/scenarios { CommandResult }
import ../input { Files }
import ../main { rows_in, run_on, table_in }
import ./folders { numbered, two_shows }

test "an order and its returns take the margin in force when it was placed" with scenarios {
  folder = Files {
    margins: """
      product,name,margin,return_cost,from
      pan,Pan on sale,4000,,2025-03-03 22:10
      coat,Coat,12000,6000,2025-03-01
      pan,Pan,6000,3000,
      pan,Pan,9000,1000,2025-03-05
      coat,Coat,1,1,2099-01-01
      """,
    schedule: "segment,product,kind,start,end\ns1,pan,live,2025-03-03 21:00,2025-03-03 22:00",
    orders: """
      order,product,placed,quantity
      a1,pan,2025-03-03 22:09:59,2
      a2,pan,2025-03-03 22:10,2
      a3,pan,2025-03-04 23:59:59,1
      a4,pan,2025-03-05 00:00,1
      b1,coat,2025-03-01 00:00,1
      """,
    returns: "order,returned,quantity\na1,2025-03-06,1\na2,2025-03-06,1\na4,2025-03-06,1",
  }

  expect rows_in(run_on(folder, "--show orders")) == [
    "a1 2025-03-03 22:09:59 pan live s1 2 1 0.00 12,000 9,000 0 3,000",
    "a2 2025-03-03 22:10:00 pan live s1 2 1 0.00 8,000 4,000 0 4,000",
    "a3 2025-03-04 23:59:59 pan background 1 0 0.00 4,000 0 0 4,000",
    "a4 2025-03-05 00:00:00 pan background 1 1 0.00 9,000 10,000 0 -1,000",
    "b1 2025-03-01 00:00:00 coat background 1 0 0.00 12,000 0 0 12,000",
  ]
}

// The sale begins halfway through s2, and both of its orders are forecast from the first 30.
test "a product with two margins has one name and one history of returns" with scenarios {
  folder = Files {
    margins: """
      product,name,margin,return_cost,from
      coat,Coat on sale,5000,2000,2025-03-10
      pan,Pan,6000,3000,
      coat,Coat,12000,6000,
      """,
    schedule: """
      segment,product,kind,start,end,fee
      s1,coat,live,2025-03-03 21:00,2025-03-03 22:00,50000
      s2,coat,rerun,2025-03-09 23:30,2025-03-10 00:30,20000
      """,
    orders: """
      order,product,placed,quantity
      {numbered("o", 30, number => "coat,2025-03-03 21:{number.zero_pad(2)},1")}
      x,coat,2025-03-09 23:45,10
      y,coat,2025-03-10 00:15,10
      z,pan,2025-03-03 23:00,1
      """,
    returns: """
      order,returned,quantity
      {numbered("o", 6, _ => "2025-03-08,1")}
      x,2025-03-11,1
      """,
  }

  expect table_in(run_on(folder, "--show sources --as-of 2025-03-10")) == [
    "Units Actual Expected Gross Actual Expected Expected",
    "Product Name Source Orders sold returns returns margin loss loss profit",
    "coat Coat live 30 30 6 0.00 360,000 108,000 0 252,000",
    "coat Coat rerun 2 20 0 3.95 170,000 0 49,426 120,574",
    "pan Pan background 1 1 0 0.00 6,000 0 0 6,000",
    "total 33 51 6 3.95 536,000 108,000 49,426 378,574",
  ]
}

test "an order from before its product's margins is refused, even after --as-of" with scenarios {
  too_late = "product,margin,from\npan,6000,\ncoat,12000,2025-03-10 21:05:01"
  result = run_on(Files { ..two_shows, margins: too_late }, each("", "--as-of 2025-03-05"))
  expect result == CommandResult {
    exit_code: 1,
    stderr: "airtime: orders.csv, line 3: order b was placed before any margin for coat\n",
  }

  // It doesn't matter that the segment began before the margin did.
  in_time = "product,margin,from\npan,6000,\ncoat,12000,2025-03-10 21:05"
  expect run_on(Files { ..two_shows, margins: in_time }).exit_code == 0
}

test "two margins from the same moment exit with 1" with scenarios {
  margins = """
    product,margin,return_cost,from
    pan,6000,3000,
    pan,5000,3000,2025-03-04
    pan,4000,3000,2025-03-04 0:00
    """
  expect run_on(Files { ..two_shows, margins }) == CommandResult {
    exit_code: 1,
    stderr: "airtime: margins.csv, line 4: product pan is listed twice\n",
  }
}
