# Notes

## Open questions
SPEC.md is a short brief. These are the decisions that its owner is likeliest to want otherwise.

- **Are indentation and comments real differences?** SPEC.md lists only prefixes, attribute order
  and escaping as noise. So white space inside the root element, comments and processing
  instructions are all kept, and compared.
- **Where is a declaration "needed"?** Each namespace is declared once, on the innermost element
  that holds all of its uses. It isn't repeated on each element that uses it.
- **What about a DTD?** A DTD names elements by their prefixes, so it wouldn't fit the output. A
  DOCTYPE that only points to one is dropped, and that DTD is never read. A DOCTYPE with
  declarations of its own is refused, since they can change what the document says.
- **Is `xsi:type` a name even if nobody marks it?** No. Only what the user marks is rewritten.

## Rules that must always hold
1. Tidying never changes what my document says. Every element and attribute keeps its namespace
   and local name, and every value and text keeps its characters.
2. Documents that differ only in prefixes, attribute order or escaping come out as identical bytes,
   and tidying those bytes again changes nothing.
3. Each namespace has one prefix, which no other namespace has. It's declared where it's needed,
   and no unused declaration is left.
4. A name in an attribute value that I marked still names the same thing afterward.
5. Two files are called the same only if they say the same thing. Otherwise I'm shown the first
   place where they don't.
6. A broken document is refused with the place of its mistake, and none of it is printed.
