// Laws about saving terms.

part of proved

// Terms that are saved and read back are the same terms, so they never lose their prices.
claim every terms: Terms { bytes.try_decode<Terms>(bytes.encode(terms)) == terms }
claim every terms: Terms { json.try_decode<Terms>(json.encode(terms)) == terms }
claim every book: List<Terms> { bytes.try_decode<List<Terms>>(bytes.encode(book)) == book }
claim every book: List<Terms> { json.try_decode<List<Terms>>(json.encode(book)) == book }
