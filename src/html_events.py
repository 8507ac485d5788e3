"""Answers the port in html_events.stet."""
import codecs
import re
from collections import Counter
from html.entities import html5
from html.parser import HTMLParser

from stet import Event, Markup, Place, Tag

SPACES = " \t\n\f\r"
RAW_TEXT_ENDS = {
    name: re.compile(rf"</{name}[{SPACES}/>]", re.IGNORECASE | re.ASCII)
    for name in ["script", "style", "title", "textarea", "xmp", "iframe", "noembed", "noframes"]
}
COMMENT = re.compile(r"<!--(?:-?>|.*?--!?>|.*)", re.DOTALL)
CDATA = re.compile(r"<!\[CDATA\[(.*?)(?:]]>|\Z)", re.DOTALL)
REFERENCE = re.compile(r"&([a-zA-Z0-9]+)([;=]?)")
DECLARED_ENCODING = re.compile(rb"""<(?:meta[^<>]+charset|\?xml[^<>]+encoding)\s*=\s*["']?([\w-]+)""", re.IGNORECASE)
PRINTABLE_ASCII = bytes(range(32, 127))

# Decoded text never holds a surrogate, so one can stand for an "&" that html.parser must leave alone.
PLAIN_AMPERSAND = "\ud800"


def read_events(page):
    text = decode(bytes(page)).replace("\r\n", "\n").replace("\r", "\n").replace("\0", "\ufffd")
    reader = EventReader()
    reader.feed(REFERENCE.sub(hide_plain_ampersand, text))
    reader.close()
    return reader.events


def decode(page):
    if page.startswith((codecs.BOM_UTF16_LE, codecs.BOM_UTF16_BE)):
        return page.decode("utf-16", "replace")

    # Saving a page often turns it into UTF-8 and leaves the old declaration, so the bytes are believed
    # first. ISO-2022-JP is valid UTF-8 too, but its escapes give it away.
    try:
        if b"\x1b$" not in page:
            return page.decode("utf-8-sig")
    except UnicodeDecodeError:
        pass
    return page.decode(declared_encoding(page) or "utf-8-sig", "windows-1252-instead")


def declared_encoding(page):
    declaration = DECLARED_ENCODING.search(page)
    if not declaration or page.startswith(codecs.BOM_UTF8):
        return None
    try:
        name = codecs.lookup(declaration[1].decode()).name
        # The declaration was just read as ASCII, so one such as UTF-16 is wrong.
        if PRINTABLE_ASCII.decode(name, "windows-1252-instead") != PRINTABLE_ASCII.decode():
            return None
    except (LookupError, ValueError):
        return None
    return "cp1252" if name in ("ascii", "iso8859-1") else name


def windows_1252_instead(error):
    return error.object[error.start : error.start + 1].decode("cp1252", "replace"), error.start + 1


codecs.register_error("windows-1252-instead", windows_1252_instead)


def hide_plain_ampersand(reference):
    """html.parser would read href="?a&section=2" as "?a§ion=2", and browsers don't."""
    name, after = reference.groups()
    is_reference = (after == ";" and name + ";" in html5) or (after != "=" and name in html5)
    return reference[0] if is_reference else PLAIN_AMPERSAND + name + after


def restore(text):
    return text.replace(PLAIN_AMPERSAND, "&")


class EventReader(HTMLParser):
    """Python's releases differ from browsers, and from each other, on where comments and raw text end.
    A wrong end could hide elements, so the parse_ methods here find those ends themselves."""

    CDATA_CONTENT_ELEMENTS = RCDATA_CONTENT_ELEMENTS = ()

    def __init__(self, is_in_raw_text=False):
        super().__init__()
        self.events = []
        self.raw_text_end = None
        self.is_in_raw_text = is_in_raw_text

        # Whether raw text hides tags depends on the tree while one of these is open: an svg, a math,
        # or a tag such as <script/>, which is closed in XHTML but not in HTML.
        self.open_foreign = Counter()
        self.half_closed = set()

    def may_see_into_raw_text(self):
        return self.is_in_raw_text or self.open_foreign.total() > 0 or bool(self.half_closed)

    def add(self, markup):
        line, offset = self.getpos()
        self.events.append(Event(markup, Place(line, offset + 1)))

    def add_tag(self, name, pairs, closes_itself):
        attributes = {}
        for attribute, value in pairs:
            attributes.setdefault(restore(attribute), restore(value or ""))
        self.add(Markup.start_tag(Tag(restore(name), attributes, closes_itself)))

    def handle_starttag(self, name, pairs):
        self.add_tag(name, pairs, closes_itself=False)
        self.raw_text_end = RAW_TEXT_ENDS.get(name)
        if name in ("svg", "math"):
            self.open_foreign[name] += 1

    def handle_startendtag(self, name, pairs):
        self.add_tag(name, pairs, closes_itself=True)
        if name in RAW_TEXT_ENDS and self.open_foreign.total() == 0:
            self.half_closed.add(name)

    def handle_endtag(self, name):
        self.add(Markup.end_tag(restore(name)))
        self.half_closed.discard(name)
        if self.open_foreign[name] > 0:
            self.open_foreign[name] -= 1

    def handle_data(self, text):
        if text:
            self.add(Markup.text if text.strip(SPACES) else Markup.spaces)

    def handle_decl(self, declaration):
        self.add(Markup.doctype(restore(declaration[len("doctype") :]).strip(SPACES).lower()))

    def parse_starttag(self, start):
        self.raw_text_end = None
        end = super().parse_starttag(start)

        # Raw text that never ends is read as markup, which can only find more elements.
        closing = self.raw_text_end and self.raw_text_end.search(self.rawdata, end)
        if not closing:
            return end
        text = self.rawdata[end : closing.start()]
        if self.may_see_into_raw_text():
            self.read_as_markup(text, after=self.rawdata[start:end])
        else:
            self.handle_data(text)
        return closing.start()

    def read_as_markup(self, text, after):
        """Uses another reader, so that a comment or a quote in the text can't hide what follows it."""
        line, offset = self.getpos()
        *earlier_lines, last_line = after.split("\n")
        reader = EventReader(is_in_raw_text=True)
        reader.lineno = line + len(earlier_lines)
        reader.offset = len(last_line) + (0 if earlier_lines else offset)
        reader.feed(text)
        reader.close()
        self.events += reader.events

    def parse_comment(self, start, report=True):
        return COMMENT.match(self.rawdata, start).end()

    def parse_html_declaration(self, start):
        # In an SVG script or style, this is text whichever way a browser reads it.
        section = self.is_in_raw_text and CDATA.match(self.rawdata, start)
        if section:
            self.handle_data(section[1])
            return section.end()
        if self.rawdata.startswith("<![", start):
            return self.parse_bogus_comment(start)
        return super().parse_html_declaration(start)
