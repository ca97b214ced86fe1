# watermark

A Stet package that stamps previews with a mark whose strength adapts to the picture.
