// A list never ignores a filter that it's given.
import /src/main
import ./helpers/api { admin, close, collect }
import ./helpers/casts { Cast, with_stock }

with main

fn refused_parameter(path: Str) -> Text {
  reply = admin().get(path)
  expect reply.status() == 400 and reply.text_at("error").contains(reply.text_at("field"))
  reply.text_at("field")
}

test "an empty or misspelt filter doesn't list everything" {
  with_stock((Cast { ann, to_90, to_80, .. }) => {
    (first, _) = (collect(ann, to_90, ["A"], 10), collect(ann, to_80, ["A"], 10))
    for more in ["", "&after="] {
      listed = admin().get("/claims?status=approved&cut_id={to_90}{more}")
      expect listed.int_at("items.size") == 1 and listed.int_at("items.0.id") == first.int_at("id")
    }

    expect refused_parameter("/claims?status=approved&cut_id=") == "cut_id"
    expect refused_parameter("/claims?status=approved&cutid={to_90}") == "cutid"
    expect refused_parameter("/credits?claim_id=") == "claim_id"
    expect refused_parameter("/statements?dealer=2") == "dealer"
    expect refused_parameter("/products?sku=X") == "sku"
    expect refused_parameter("/dealers/{ann.id}/stock?day=2026-01-10&product_id=") == "product_id"
  })
}

// Every list, with a query that it accepts. None of them is empty in the test below.
const lists: [Str; 11] = [
  "/accounts?",
  "/dealers?",
  "/products?",
  "/price-cuts?",
  "/movements?",
  "/claims?",
  "/credits?",
  "/statement-drafts?",
  "/statements?",
  "/statements/1/lines?",
  "/dealers/2/stock?day=2026-01-10&",
]

test "a list that's given any filter either applies it or refuses it by name" {
  with_stock((Cast { ann, to_90, to_80, .. }) => {
    _ = (collect(ann, to_90, ["A"], 10), close(ann, 10), collect(ann, to_80, ["A"], 10))
    for list in lists {
      whole = admin().get(list)
      expect whole.int_at("items.size") > 0
      for paging in ["after=", "after", "&limit=100&"] {
        expect admin().get("{list}{paging}").body == whole.body
      }

      expect refused_parameter("{list}limit=") == "limit"

      // No row has any of these values.
      for name in ["dealer_id", "product_id", "cut_id", "claim_id", "status", "Dealer_id", "id"] {
        for value in ["", "=", "=+", "=null", "=99", "=rejected", "=99&{name}=", "=&{name}=99"] {
          path = "{list}{name.replace("_", "%5F")}{value}"
          reply = admin().get(path)
          if reply.status() == 200 {
            expect value is "=99" | "=rejected" and reply.int_at("items.size") == 0
          } else {
            expect refused_parameter(path) == name
          }
        }
      }
    }
  })
}
