"""Answers the port in html_events.stet."""
import codecs
import re
from collections import Counter
from html import unescape
from html.entities import html5
from html.parser import HTMLParser

from stet import Event, Markup, Place, Tag

SPACES = " \t\n\f\r"
RAW_TEXT_ENDS = {
    name: re.compile(rf"</{name}[{SPACES}/>]", re.IGNORECASE | re.ASCII)
    for name in ["script", "style", "title", "textarea", "xmp", "iframe", "noembed", "noframes"]
}
COMMENT = re.compile(r"<!--(?:-?>|.*?--!?>|.*)", re.DOTALL)
BOGUS_COMMENT = re.compile(r"<[^>]*>?")
CDATA = re.compile(r"<!\[CDATA\[(.*?)(?:]]>|\Z)", re.DOTALL)
REFERENCE = re.compile(r"&(?:#([0-9]+|[xX][0-9a-fA-F]+);?|([a-zA-Z0-9]+)([;=]?))")
ATTRIBUTE = re.compile(
    rf"""([^{SPACES}/>][^{SPACES}/=>]*+[{SPACES}]*+)"""
    rf"""(?:=[{SPACES}]*+("[^"]*+"|'[^']*+'|(?!["'])[^{SPACES}>]*+)|(?!=))"""
)
TAG = re.compile(rf"</?([a-zA-Z][^{SPACES}/>]*+)((?>[{SPACES}/]+|{ATTRIBUTE.pattern})*)>")
DECLARED_ENCODING = re.compile(rb"""<(?:meta[^<>]+charset|\?xml[^<>]+encoding)\s*=\s*["']?([\w-]+)""", re.IGNORECASE)
PRINTABLE_ASCII = bytes(range(32, 127))

# Unlike a browser, html.parser reads href="?a&section=2" as "?a§ion=2", takes Unicode's spaces for
# HTML's, and lowers the Kelvin sign to k. So these are hidden from it.
MISREAD = re.compile(rf"[&\u212a]|[^\S{SPACES}]")

# Decoded text never holds a surrogate, so surrogates can stand for them.
HIDDEN = "&\u212a" + "".join(filter(str.isspace, map(chr, range(0x3001))))
STAND_INS = {char: chr(0xD800 + at) for at, char in enumerate(HIDDEN)}
ORIGINALS = {ord(stand_in): char for char, stand_in in STAND_INS.items()}


def read_events(page):
    text = decode(bytes(page)).replace("\r\n", "\n").replace("\r", "\n").replace("\0", "\ufffd")
    reader = EventReader()
    reader.feed(hide_misread(text))
    reader.close()
    return reader.events


def decode(page):
    if page.startswith((codecs.BOM_UTF16_LE, codecs.BOM_UTF16_BE)):
        return page.decode("utf-16", "replace")

    # Saving a page often turns it into UTF-8 and leaves the old declaration, so the bytes are believed
    # first. ISO-2022-JP is valid UTF-8 too, but its escapes give it away.
    try:
        if b"\x1b$" not in page:
            return page.decode("utf-8-sig")
    except UnicodeDecodeError:
        pass
    return page.decode(declared_encoding(page) or "utf-8-sig", "windows-1252-instead")


def declared_encoding(page):
    declaration = DECLARED_ENCODING.search(page)
    if not declaration or page.startswith(codecs.BOM_UTF8):
        return None
    try:
        name = codecs.lookup(declaration[1].decode()).name
        # The declaration was just read as ASCII, so one such as UTF-16 is wrong.
        if PRINTABLE_ASCII.decode(name, "windows-1252-instead") != PRINTABLE_ASCII.decode():
            return None
    except (LookupError, ValueError):
        return None
    return "cp1252" if name in ("ascii", "iso8859-1") else name


def windows_1252_instead(error):
    return error.object[error.start : error.start + 1].decode("cp1252", "replace"), error.start + 1


codecs.register_error("windows-1252-instead", windows_1252_instead)


def hide_misread(text):
    return MISREAD.sub(lambda found: STAND_INS[found[0]], text)


def restore(text):
    return text if text.isascii() else text.translate(ORIGINALS)


def part_equals_signs(tag):
    """html.parser would read a==b as a=b, but it reads a= =b as a browser reads both."""
    if "==" not in tag[0]:
        return tag[0]
    parted = ATTRIBUTE.sub(lambda found: f"{found[1]}= {found[2]}" if found[2] else found[0], tag[2])
    return f"<{tag[1]}{parted}>"


def read_references(text):
    return REFERENCE.sub(read_reference, text) if "&" in text else text


def read_reference(reference):
    number, name, after = reference.groups()
    if name:
        is_reference = (after == ";" and name + ";" in html5) or (after != "=" and name in html5)
        return unescape(reference[0]) if is_reference else reference[0]

    # Eight digits are already too many for a character. unescape drops control characters.
    code = int(number.lstrip("xX0")[:8] or "0", 16 if number[0] in "xX" else 10)
    return unescape(f"&#{code};") or chr(code)


class EventReader(HTMLParser):
    """Python's releases differ from browsers, and from each other, on where tags, comments and raw text
    end. A wrong end could hide elements, so the parse_ methods here find those ends themselves."""

    CDATA_CONTENT_ELEMENTS = RCDATA_CONTENT_ELEMENTS = ()

    def __init__(self, is_in_raw_text=False):
        super().__init__()
        self.events = []
        self.raw_text_end = None
        self.is_in_raw_text = is_in_raw_text

        # Whether raw text hides tags depends on the tree while one of these is open: an svg, a math,
        # or a tag such as <script/>, which is closed in XHTML but not in HTML.
        self.open_foreign = Counter()
        self.half_closed = set()

    def may_see_into_raw_text(self):
        return self.is_in_raw_text or self.open_foreign.total() > 0 or bool(self.half_closed)

    def add(self, markup):
        line, offset = self.getpos()
        self.events.append(Event(markup, Place(line, offset + 1)))

    def add_tag(self, name, pairs, closes_itself):
        attributes = {}
        for attribute, value in pairs:
            attributes.setdefault(restore(attribute), read_references(restore(value or "")))
        self.add(Markup.start_tag(Tag(restore(name), attributes, closes_itself)))

    def handle_starttag(self, name, pairs):
        self.add_tag(name, pairs, closes_itself=False)
        self.raw_text_end = RAW_TEXT_ENDS.get(name)
        if name in ("svg", "math"):
            self.open_foreign[name] += 1

    def handle_startendtag(self, name, pairs):
        self.add_tag(name, pairs, closes_itself=True)
        if name in RAW_TEXT_ENDS and self.open_foreign.total() == 0:
            self.half_closed.add(name)

    def handle_endtag(self, name):
        self.add(Markup.end_tag(restore(name)))
        self.half_closed.discard(name)
        if self.open_foreign[name] > 0:
            self.open_foreign[name] -= 1

    def handle_data(self, text):
        if text:
            self.add(Markup.text if read_references(restore(text)).strip(SPACES) else Markup.spaces)

    def handle_decl(self, declaration):
        self.add(Markup.doctype(restore(declaration[len("doctype") :]).strip(SPACES).lower()))

    def parse_starttag(self, start):
        tag = TAG.match(self.rawdata, start)
        if not tag:
            return len(self.rawdata)

        self.raw_text_end = None
        self.read_start_tag(tag)
        end = tag.end()

        # Raw text that never ends is read as markup, which can only find more elements.
        closing = self.raw_text_end and self.raw_text_end.search(self.rawdata, end)
        if not closing:
            return end
        text = self.rawdata[end : closing.start()]
        if self.may_see_into_raw_text():
            self.read_as_markup(text, after=self.rawdata[start:end])
        else:
            self.handle_data(text)
        return closing.start()

    def read_start_tag(self, tag):
        page, self.rawdata = self.rawdata, part_equals_signs(tag)
        super().parse_starttag(0)
        self.rawdata = page

    def read_as_markup(self, text, after):
        """Uses another reader, so that a comment or a quote in the text can't hide what follows it."""
        line, offset = self.getpos()
        *earlier_lines, last_line = after.split("\n")
        reader = EventReader(is_in_raw_text=True)
        reader.lineno = line + len(earlier_lines)
        reader.offset = len(last_line) + (0 if earlier_lines else offset)
        reader.feed(text)
        reader.close()
        self.events += reader.events

    def parse_endtag(self, start):
        first = self.rawdata[start + 2 : start + 3]
        if not (first.isascii() and first.isalpha()):
            return self.parse_bogus_comment(start)
        tag = TAG.match(self.rawdata, start)
        if not tag:
            return len(self.rawdata)
        self.handle_endtag(tag[1].lower())
        return tag.end()

    def parse_bogus_comment(self, start, report=True):
        return BOGUS_COMMENT.match(self.rawdata, start).end()

    parse_pi = parse_bogus_comment

    def parse_comment(self, start, report=True):
        return COMMENT.match(self.rawdata, start).end()

    def parse_html_declaration(self, start):
        # In an SVG script or style, this is text whichever way a browser reads it.
        section = self.is_in_raw_text and CDATA.match(self.rawdata, start)
        if section:
            self.handle_data(section[1])
            return section.end()
        if self.rawdata[start : start + len("<!doctype")].lower() == "<!doctype":
            super().parse_html_declaration(start)
        return self.parse_bogus_comment(start)
