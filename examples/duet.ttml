<?xml version="1.0" encoding="UTF-8"?>
<tt xmlns="http://www.w3.org/ns/ttml" xmlns:ttm="http://www.w3.org/ns/ttml#metadata" xml:lang="en">
  <head>
    <metadata>
      <ttm:title>Harbor Lights</ttm:title>
      <ttm:agent xml:id="v1" type="person"><ttm:name type="full">Ann</ttm:name></ttm:agent>
      <ttm:agent xml:id="v2" type="person"><ttm:name type="full">Ben</ttm:name></ttm:agent>
    </metadata>
  </head>
  <body ttm:agent="v1">
    <div begin="10s">
      <p dur="4s">
        <span timeContainer="seq">
          <span dur="1s">Stay</span> <span dur="10f">to</span><span dur="50f">night</span>
        </span>
        <span ttm:role="x-bg" begin="2s" end="4s">(stay)</span>
      </p>
      <p begin="2.5s" dur="3s" ttm:agent="v2" timeContainer="seq">
        <span dur="20f">Or</span> <span dur="1s">for</span><span dur="2s">ever</span>
      </p>
    </div>
  </body>
</tt>
