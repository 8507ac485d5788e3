"""Answers the port in html_events.stet."""
import codecs
import re
from heapq import heappop, heappush
from html import unescape
from html.entities import html5
from html.parser import HTMLParser

from stet import Event, Markup, Place, Tag

SPACES = " \t\n\f\r"
RAW_TEXT = {"script", "style", "title", "textarea", "xmp", "iframe", "noembed", "noframes", "noscript"}
FOREIGN = {"svg", "math"}
HOLDS_HTML = {"desc", "foreignobject", "title", "annotation-xml", "mi", "mn", "mo", "ms", "mtext"}
VOID = {"area", "br", "col", "embed", "hr", "img", "input", "link", "meta", "source", "track", "wbr"}

NAME_END = f"[{SPACES}/>]"

# What to look for in each state of a script. A group's name is the next state.
SCRIPT_STATES = {
    "plain": f"<(?:(?P<in_comment>!(?=--))|(?P<ended>/script{NAME_END}))",
    "in_comment": f"(?P<plain>-->)|(?P<nested><script{NAME_END})|(?P<ended></script{NAME_END})",
    "nested": f"(?P<plain>-->)|(?P<in_comment></script{NAME_END})",
}

BOGUS_COMMENT = re.compile(r"<[^>]*>?")
CDATA = r"<!\[CDATA\[(?s:(.*?))(?:]]>|\Z)"
REFERENCE = re.compile(r"&(?:#([0-9]+|[xX][0-9a-fA-F]+);?|([a-zA-Z0-9]+)([;=]?))")
ATTRIBUTE = re.compile(
    rf"""([^{SPACES}/>][^{SPACES}/=>]*+[{SPACES}]*+)"""
    rf"""(?:=[{SPACES}]*+("[^"]*+"|'[^']*+'|(?!["'])[^{SPACES}>]*+)|(?!=))"""
)
TAG = re.compile(rf"</?([a-zA-Z][^{SPACES}/>]*+)((?>[{SPACES}/]+|{ATTRIBUTE.pattern})*)>")

XML_ENCODING = re.compile(r"""\s*<\?xml[^<>]+encoding\s*=\s*["']([^"']*)""")
CHARSET = re.compile(r"""charset\s*=\s*["']?([^\s"';]*)""", re.IGNORECASE)
PRINTABLE_ASCII = bytes(range(32, 127))
GZIP_START = b"\x1f\x8b"

# The labels that Python doesn't know, and the encodings that browsers replace with larger ones.
BROWSER_ENCODINGS = {
    label: name
    for name, labels in {
        "big5hkscs": "big5 cn-big5 x-big5",
        "cp874": "dos-874 iso8859-11 tis-620 windows-874",
        "cp932": "shift_jis windows-31j",
        "cp949": "cseuckr csksc56011987 euc_kr iso-ir-149 ks_c_5601-1989 ksc_5601 windows-949",
        "cp1252": "ascii iso8859-1",
        "cp1254": "iso8859-9",
        "euc_jp": "cseucpkdfmtjapanese",
        "gb18030": "csgb2312 gb2312 gb_2312 gb_2312-80 gbk",
        "iso8859-6": "csiso88596e csiso88596i iso-8859-6-e iso-8859-6-i",
        "iso8859-7": "sun_eu_greek",
        "iso8859-8": "csiso88598e csiso88598i iso-8859-8-e iso-8859-8-i logical visual",
        "iso8859-15": "csisolatin9",
        "koi8-r": "koi koi8",
        "koi8-u": "koi8-ru",
        "mac-cyrillic": "mac-ukrainian",
        "mac-roman": "csmacintosh mac",
    }.items()
    for label in labels.split()
}

# Unlike a browser, html.parser reads href="?a&section=2" as "?a§ion=2", takes Unicode's spaces for
# HTML's, keeps zeros, and lowers the Kelvin sign to k. So these are hidden from it.
MISREAD = re.compile(rf"[&\0\u212a]|[^\S{SPACES}]")

# Decoded text never holds a surrogate, so surrogates can stand for them.
HIDDEN = "&\0\u212a" + "".join(filter(str.isspace, map(chr, range(0x3001))))
STAND_INS = {char: chr(0xD800 + at) for at, char in enumerate(HIDDEN)}
ORIGINALS = {ord(stand_in): char.replace("\0", "\ufffd") for char, stand_in in STAND_INS.items()}


def read_events(page, is_xml, with_scripts):
    text = decode(bytes(page), declared_encoding).replace("\r\n", "\n").replace("\r", "\n")
    reader = ScriptReader(is_xml) if with_scripts else EventReader(is_xml)
    reader.feed(hide_misread(text))
    reader.close()
    return reader.events


def decode_script(script):
    return decode(bytes(script), find_encoding=lambda _: None)


def decode(page, find_encoding):
    if page.startswith(GZIP_START):
        raise ValueError("it's compressed with gzip, so unpack it first")
    if page.startswith((codecs.BOM_UTF16_LE, codecs.BOM_UTF16_BE)):
        return page.decode("utf-16", "replace")

    # Saving a page often turns it into UTF-8 and leaves the old declaration, so the bytes are believed
    # first. ISO-2022-JP is valid UTF-8 too, but its escapes give it away.
    try:
        if b"\x1b$" not in page:
            return page.decode("utf-8-sig")
    except UnicodeDecodeError:
        pass
    return page.decode(find_encoding(page) or "utf-8-sig", "windows-1252-instead")


def declared_encoding(page):
    if page.startswith(codecs.BOM_UTF8):
        return None
    text = page.decode("latin-1").replace("\r", "\n")
    reader = LabelReader()
    reader.feed(hide_misread(text))
    if declaration := XML_ENCODING.match(text):
        reader.labels.insert(0, declaration[1])
    return next(filter(None, map(encoding_of, reader.labels + reader.hints)), None)


def encoding_of(label):
    label = re.sub("^iso8859(?=[0-9])", "iso8859-", label.strip(SPACES).lower().removeprefix("x-"))
    try:
        name = codecs.lookup(BROWSER_ENCODINGS.get(label, label)).name
        # The declaration was just read as ASCII, so one such as UTF-16 is wrong.
        if PRINTABLE_ASCII.decode(name, "windows-1252-instead") != PRINTABLE_ASCII.decode():
            return None
    except (LookupError, ValueError):
        return None
    return BROWSER_ENCODINGS.get(name, name)


def windows_1252_instead(error):
    return error.object[error.start : error.start + 1].decode("cp1252", "replace"), error.start + 1


codecs.register_error("windows-1252-instead", windows_1252_instead)


def hide_misread(text):
    return MISREAD.sub(lambda found: STAND_INS[found[0]], text)


def restore(text):
    return text if text.isascii() else text.translate(ORIGINALS)


def part_equals_signs(tag):
    """html.parser would read a==b as a=b, but it reads a= =b as a browser reads both."""
    if "==" not in tag[0]:
        return tag[0]
    parted = ATTRIBUTE.sub(lambda found: f"{found[1]}= {found[2]}" if found[2] else found[0], tag[2])
    return f"<{tag[1]}{parted}>"


def read_references(text):
    return REFERENCE.sub(read_reference, text) if "&" in text else text


def read_reference(reference):
    number, name, after = reference.groups()
    if name:
        is_reference = (after == ";" and name + ";" in html5) or (after != "=" and name in html5)
        return unescape(reference[0]) if is_reference else reference[0]

    # Eight digits are already too many for a character. unescape drops control characters.
    code = int(number.lstrip("xX0")[:8] or "0", 16 if number[0] in "xX" else 10)
    return unescape(f"&#{code};") or chr(code)


def read_attributes(pairs):
    attributes = {}
    for attribute, value in pairs:
        attributes.setdefault(restore(attribute), read_references(restore(value or "")))
    return attributes


def read_xml_text(text):
    """Every second part is a CDATA section, in which references mean nothing."""
    parts = re.split(CDATA, text)
    return "".join(part if at % 2 else read_references(part) for at, part in enumerate(parts))


class EventReader(HTMLParser):
    """Python's releases differ from browsers, and from each other, on where tags, comments and raw text
    end. A wrong end could hide elements, so the parse_ methods here find those ends themselves.

    Some stretches are markup to one browser and text to another. They're read as markup, but whatever
    is left open in one, reading starts again at its end."""

    CDATA_CONTENT_ELEMENTS = RCDATA_CONTENT_ELEMENTS = ()

    def __init__(self, is_xml):
        super().__init__()
        self.events = []
        self.is_xml = is_xml
        self.restarts = []  # A heap of the places where a browser may go back to reading markup.
        self.searches = {}  # Each pattern's last search.
        self.closes_itself = False  # Whether the last start tag did.
        self.has_template = False
        self.is_among_columns = False  # Whether the last tag began a table, a colgroup or a col.
        self.may_ignore_tags = False  # A browser does in a frameset, or in a template of columns.
        self.code_end = 0  # If the last start tag began a script or a style, where that ends.

        # What has to close, in order, before it's certain that no SVG or MathML is open.
        self.open_foreign = []

    def may_be_outside_html(self):
        return self.is_xml or bool(self.open_foreign)

    def add(self, markup):
        line, offset = self.getpos()
        self.events.append(Event(markup, Place(line, offset + 1)))

    def add_tag(self, name, pairs, closes_itself):
        self.closes_itself = closes_itself
        self.add(Markup.start_tag(Tag(restore(name), read_attributes(pairs), closes_itself)))

    def handle_starttag(self, name, pairs):
        self.add_tag(name, pairs, closes_itself=False)
        is_in_html = self.open_foreign and self.open_foreign[-1] not in FOREIGN
        if name in FOREIGN or (self.open_foreign and name in HOLDS_HTML) or (is_in_html and name not in VOID):
            self.open_foreign.append(name)

    def handle_startendtag(self, name, pairs):
        self.add_tag(name, pairs, closes_itself=True)

    def handle_endtag(self, name):
        self.add(Markup.end_tag(restore(name)))
        self.is_among_columns = False
        if self.open_foreign and self.open_foreign[-1] == name:
            self.open_foreign.pop()

    def handle_data(self, text):
        # Whether a browser drops a zero depends on where it is.
        if STAND_INS["\0"] in text and not text.strip(SPACES + STAND_INS["\0"]):
            self.add(Markup.ambiguous)
        if text:
            self.add(Markup.text if read_references(restore(text)).strip(SPACES) else Markup.spaces)

    def handle_decl(self, declaration):
        self.add(Markup.doctype(restore(declaration[len("doctype") :]).strip(SPACES).lower()))

    def go_on(self, start, end):
        """Returns where to read on from, after something that runs from start to end."""
        while self.restarts and self.restarts[0] <= start:
            heappop(self.restarts)
        if not self.restarts or self.restarts[0] >= end:
            return end
        self.add(Markup.ambiguous)
        heappush(self.restarts, end)
        return self.restarts[0]

    def search(self, pattern, start):
        """Remembers its answers, so that many things left open don't each search the whole page."""
        since, found = self.searches.get(pattern, (start + 1, None))
        if start < since or (found and found.start() < start):
            found = re.compile(pattern, re.IGNORECASE | re.ASCII).search(self.rawdata, start)
            self.searches[pattern] = start, found
        return found

    def parse_starttag(self, start):
        tag = TAG.match(self.rawdata, start)
        if not tag:
            return self.go_on(start, len(self.rawdata))
        self.read_start_tag(tag)

        name = tag[1].lower()
        closing = name in RAW_TEXT and self.find_closing(name, tag.end())
        self.note_context(name)
        self.code_end = closing.start() if closing and name in ("script", "style") else 0

        # Raw text that never ends is read as markup, which can only find more elements.
        if not closing:
            return self.go_on(start, tag.end())

        # A noscript holds markup if scripts are off, and <script/> is closed if the page is XHTML.
        if name == "noscript" or self.closes_itself or self.may_ignore_tags or self.may_be_outside_html():
            heappush(self.restarts, closing.start())
            return self.go_on(start, tag.end())
        self.handle_data(self.rawdata[tag.end() : closing.start()])
        return self.go_on(start, closing.start())

    def read_start_tag(self, tag):
        page, self.rawdata = self.rawdata, part_equals_signs(tag)
        super().parse_starttag(0)
        self.rawdata = page

    def note_context(self, name):
        if name == "frameset" or (name == "col" and self.has_template and not self.is_among_columns):
            self.may_ignore_tags = True
        self.has_template |= name == "template"
        self.is_among_columns = name in ("table", "colgroup", "col")

    def find_closing(self, name, start):
        if name != "script":
            return self.search(f"</{name}{NAME_END}", start)

        # After <!--, a script can hold pairs of script tags.
        state = "plain"
        while found := self.search(SCRIPT_STATES[state], start):
            state, start = found.lastgroup, found.end()
            if state == "ended":
                return found
        return None

    def parse_endtag(self, start):
        first = self.rawdata[start + 2 : start + 3]
        if not (first.isascii() and first.isalpha()):
            return self.parse_bogus_comment(start)
        tag = TAG.match(self.rawdata, start)
        if not tag:
            return self.go_on(start, len(self.rawdata))
        self.handle_endtag(tag[1].lower())
        return self.go_on(start, tag.end())

    def parse_bogus_comment(self, start, report=True):
        return self.go_on(start, BOGUS_COMMENT.match(self.rawdata, start).end())

    def parse_pi(self, start):
        if self.is_xml and (closing := self.search(r"\?>", start)):
            heappush(self.restarts, closing.end())
        return self.parse_bogus_comment(start)

    def parse_comment(self, start, report=True):
        if self.rawdata.startswith(("<!-->", "<!--->"), start):
            return self.parse_bogus_comment(start)
        closing = self.search("--!?>", start + len("<!--"))
        return self.go_on(start, closing.end() if closing else len(self.rawdata))

    def parse_html_declaration(self, start):
        if self.rawdata.startswith("<![CDATA[", start) and self.may_be_outside_html():
            return self.parse_cdata(start)
        if self.rawdata[start : start + len("<!doctype")].lower() == "<!doctype":
            super().parse_html_declaration(start)
        return self.parse_bogus_comment(start)

    def parse_cdata(self, start):
        closing = self.search("]]>", start)
        end = closing.end() if closing else len(self.rawdata)

        # In a script or a style, this is text whichever way a browser reads it.
        if end <= self.code_end:
            self.handle_data(self.rawdata[start + len("<![CDATA[") : closing.start()])
            return self.go_on(start, end)

        # Elsewhere it's text or a comment, so like spaces, it may leave its element empty.
        self.add(Markup.spaces)
        if BOGUS_COMMENT.match(self.rawdata, start).end() < end:
            self.add(Markup.ambiguous)
            heappush(self.restarts, end)
        return self.parse_bogus_comment(start)


class ScriptReader(EventReader):
    """Also gives the page's own scripts."""

    def __init__(self, is_xml):
        super().__init__(is_xml)
        self.script_end = 0  # Where the text of the last script element ends.

    def add_tag(self, name, pairs, closes_itself):
        super().add_tag(name, pairs, closes_itself)
        for attribute, value in read_attributes(pairs).items():
            if attribute.startswith("on"):
                self.add(Markup.script(value))

    def read_start_tag(self, tag):
        super().read_start_tag(tag)
        name, start = tag[1].lower(), tag.end()
        local_name = name.rpartition(":")[2] if self.is_xml else name

        # A script's text may be read as markup too, but a script in there has already been given.
        if local_name != "script" or start <= self.script_end:
            return
        if self.closes_itself and self.may_be_outside_html():
            return

        if name == "script":
            closing = self.find_closing(name, start)
            self.script_end = closing.start() if closing else len(self.rawdata)
            self.add(Markup.script(restore(self.rawdata[start : self.script_end])))
        if self.may_be_outside_html():
            end = self.find_xml_end(name, start)
            self.script_end = max(self.script_end, end)
            self.add(Markup.script(read_xml_text(restore(self.rawdata[start:end]))))

    def find_xml_end(self, name, start):
        pattern = re.compile(f"{CDATA}|(?i:</{re.escape(name)}{NAME_END})", re.ASCII)
        ends = (found.start() for found in pattern.finditer(self.rawdata, start) if found[1] is None)
        return next(ends, len(self.rawdata))


class LabelReader(EventReader):
    """Collects the encodings that a page's meta tags declare."""

    def __init__(self):
        super().__init__(is_xml=False)
        self.labels = []
        self.hints = []  # A browser ignores these, but the server probably said the same.

    def add(self, markup):
        pass

    def add_tag(self, name, pairs, closes_itself):
        if name != "meta":
            return
        attributes = {attribute: value or "" for attribute, value in reversed(pairs)}
        if "charset" in attributes:
            self.labels.append(attributes["charset"])
        else:
            is_declared = attributes.get("http-equiv", "").lower() == "content-type"
            (self.labels if is_declared else self.hints).extend(CHARSET.findall(attributes.get("content", "")))
