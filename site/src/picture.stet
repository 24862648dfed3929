// Saves the strand that's on show as an SVG file.
import browser

pub fn download() {
  stones = document.query_selector("#stones") else return
  strand = document.query_selector("#strand") else return
  picture = """
    <svg xmlns="http://www.w3.org/2000/svg" viewBox="-215 30 430 210" style="background: #38182a">
    <rect x="-215" y="30" width="430" height="210" fill="#38182a"/>
    {stones.outer_html}{strand.inner_html}
    </svg>
    """

  Files.download(Files.from_bytes("necklace.svg", "image/svg+xml", picture))
}
