solid crate
facet normal -1 0 0
  outer loop
    vertex 0 0 100
    vertex 0 200 100
    vertex 0 200 0
  endloop
endfacet
facet normal -1 0 0
  outer loop
    vertex 0 0 100
    vertex 0 200 0
    vertex 0 0 0
  endloop
endfacet
facet normal 1 0 0
  outer loop
    vertex 300 0 0
    vertex 300 200 0
    vertex 300 200 100
  endloop
endfacet
facet normal 1 0 0
  outer loop
    vertex 300 0 0
    vertex 300 200 100
    vertex 300 0 100
  endloop
endfacet
facet normal 0 -1 0
  outer loop
    vertex 300 0 0
    vertex 300 0 100
    vertex 0 0 100
  endloop
endfacet
facet normal 0 -1 0
  outer loop
    vertex 300 0 0
    vertex 0 0 100
    vertex 0 0 0
  endloop
endfacet
facet normal 0 1 0
  outer loop
    vertex 0 200 0
    vertex 0 200 100
    vertex 300 200 100
  endloop
endfacet
facet normal 0 1 0
  outer loop
    vertex 0 200 0
    vertex 300 200 100
    vertex 300 200 0
  endloop
endfacet
facet normal 0 0 -1
  outer loop
    vertex 0 200 0
    vertex 300 200 0
    vertex 300 0 0
  endloop
endfacet
facet normal 0 0 -1
  outer loop
    vertex 0 200 0
    vertex 300 0 0
    vertex 0 0 0
  endloop
endfacet
facet normal 0 0 1
  outer loop
    vertex 0 0 100
    vertex 300 0 100
    vertex 300 200 100
  endloop
endfacet
facet normal 0 0 1
  outer loop
    vertex 0 0 100
    vertex 300 200 100
    vertex 0 200 100
  endloop
endfacet
endsolid crate
