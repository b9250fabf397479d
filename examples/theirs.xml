<a:order xmlns:a="urn:acme:shop" xmlns:b="urn:acme:tax" xmlns:c="http://www.w3.org/2001/XMLSchema-instance">
  <a:item b:rate="21" c:type="b:Taxed" sku="N-7"><![CDATA[Nuts & bolts]]></a:item>
</a:order>
