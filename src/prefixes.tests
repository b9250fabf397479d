test "a prefix is customary, or else the last telling word of the address" {
  (namespace, prefix) = each(
    ("http://www.w3.org/2001/XMLSchema-instance", "xsi"),
    ("http://www.w3.org/XML/1998/namespace", "xml"),
    ("http://www.w3.org/2000/svg", "svg"),
    ("http://example.com/Orders/v2", "orders"),
    ("urn:acme:invoice:1.0", "invoice"),
    ("https://www.example.org/", "example"),
    ("http://example.com/schemas/stock.xsd", "stock"),
    ("urn:CommonBasicComponents-2", "commonbasicc"),
    ("urn:acme:xmlns", "acme"),
    ("urn:acme:xsi", "acme"),
    ("urn:acme:größe", "acme"),
    ("urn:acme:bücher", "acme"),
    ("urn:acme:rechnungsempfänger", "rechnungsemp"),
    ("urn:x:1", "ns"),
  )
  expect choose([namespace]).get(namespace) == prefix
}

// A change to either of these lists would change the tidy form of files that people have saved.
test "each customary prefix goes with its address" {
  (namespace, prefix) = each(
    ("http://www.w3.org/2001/XMLSchema", "xs"),
    ("http://www.w3.org/1999/XSL/Transform", "xsl"),
    ("http://www.w3.org/2000/09/xmldsig#", "ds"),
    ("http://purl.org/dc/elements/1.1/", "dc"),
    ("http://www.w3.org/1999/02/22-rdf-syntax-ns#", "rdf"),
    ("http://schemas.xmlsoap.org/soap/envelope/", "soap"),
    ("http://www.w3.org/2003/05/soap-envelope", "soap12"),
  )
  expect choose([namespace]).get(namespace) == prefix
}

test "no filler word becomes a prefix" {
  namespace = "acme/http/https/urn/www/com/org/net/xsd/schema/schemas/namespace/namespaces/version"
  expect choose([namespace]).get(namespace) == "acme"
}

test "namespaces that want the same word are numbered in order of address" {
  expect choose(["urn:shop:3", "urn:shop:1", "urn:stock", "urn:shop:2"]).into_list() == [
    ("urn:shop:1", "shop"),
    ("urn:shop:2", "shop2"),
    ("urn:shop:3", "shop3"),
    ("urn:stock", "stock"),
  ]
}

test "any address gets a prefix that may be declared" (namespace: Text) {
  prefix = choose([namespace])[namespace]
  expect names.is_local_name(prefix)
  expect prefix.starts_with("xml") == (namespace == names.xml_namespace)
}

test "a wish comes before any word or number, and only counts if its address is used" {
  namespaces: List<Text> = [Customary.xs.namespace, "urn:shop:1", "urn:shop:2", "urn:tax"]
  (arguments, expected) = each(
    ("xsd=http://www.w3.org/2001/XMLSchema", "xsd shop shop2 tax"),
    ("old=urn:shop:1", "xs old shop tax"),
    ("shop=urn:tax", "xs shop2 shop3 shop"),
    ("shop2=urn:tax", "xs shop shop3 shop2"),
    ("xs=urn:tax", "xs2 shop shop2 xs"),
    ("shop=urn:unused", "xs shop shop2 tax"),
    ("a=urn:tax a=urn:unused a=urn:shop:1", "xs a shop a2"),
    ("a=urn:shop:1 a=urn:shop:2 a2=urn:tax", "xs a a3 a2"),
    ("=urn:shop:1", "xs shop2 shop tax"),  // It's not given as the default, so it needs a word.
  )
  chosen = choose(namespaces, wishes.parse(arguments.words().map(word => "{word}")))
  expect namespaces.map(namespace => chosen[namespace]).join(" ") == expected
}

test "XML's own namespace keeps its prefix, and leaves the wish to others" {
  wished = wishes.parse(["a={names.xml_namespace}", "a=urn:tax"])
  expect choose([names.xml_namespace, "urn:tax"], wished)
    == Map.of_pairs([(names.xml_namespace, "xml"), ("urn:tax", "a")])
}
