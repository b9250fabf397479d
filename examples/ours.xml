<order xmlns="urn:acme:shop" xmlns:t="urn:acme:tax" xmlns:old="urn:acme:legacy"
       xmlns:i="http://www.w3.org/2001/XMLSchema-instance">
  <item sku='N-7' i:type="t:Taxed" t:rate="20">Nuts &#38; bolts</item>
</order>
