expect plural("category") == Inflection { text: "categories", rule: :suffix("y", "ies") }
expect singular("categories") == Inflection { text: "category", rule: :suffix("y", "ies") }
