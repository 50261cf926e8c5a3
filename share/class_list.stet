// An order's classes, what they're called, and which one each package counts in.
import unicode
import ./beef { Class, ClassId, Label, Portion, StandardClass }
import ./cut_names { Cut, cut_key }
import ./weights { lb }

pub const max_own = 10
pub const max_cuts = 20

pub type OwnName = Text where not it.is_blank() and it.char_count() <= 20
pub type Cuts = List<Cut> where 1 <= it.size <= max_cuts

// This is a number among the colors that the page has for an order's own classes.
pub type Color = Int where 1 <= it <= max_own

pub data OwnClass { key id: ClassId, name: OwnName, cuts: Cuts, color: Color }

pub fn OwnClass.names_cut(self, cut: Str) -> Bool {
  @cuts.any(named => unicode.name_key(named) == unicode.name_key(cut))
}

pub type OwnClasses = List<OwnClass>
  where it.size <= max_own and it.all(one => it.count(other => other.id == one.id) == 1)

// A class that has been removed, and that a declined or withdrawn offer names.
pub data FormerClass { id: ClassId, name: OwnName }

// The standard six, and those that an order has added.
pub data Classes {
  own: OwnClasses = [],
  former: List<FormerClass> = [],
  // No id is used again, so a screen that's out of date can't mean another class.
  last_id: Int = 0,
}

pub fn Classes.all(self) -> List<Class> {
  claim every class: Class {
    result.count(it => it == class) == if @has(class) { 1 } else { 0 }
  }

  StandardClass.all.map(it => it.class) + @own.map(it => Class.own(it.id))
}

pub fn Classes.has(self, class: Class) -> Bool {
  if class is :own(id) { @own.any(it => it.id == id) } else { true }
}

pub fn Classes.find(self, class: Class) -> read OwnClass? {
  @own.first_where(it => class == :own(it.id))
}

pub fn Classes.title(self, class: Class) -> Text {
  if class.standard() is some(standard) { standard.title } else { @own_name(class) }
}

// This is for the middle of a sentence.
pub fn Classes.noun(self, class: Class) -> Text {
  if class.standard() is some(standard) { standard.noun } else { @own_name(class) }
}

fn Classes.own_name(self, class: Class) -> Text {
  if @find(class) is some(own) { return own.name }
  @former.first_where(it => class == :own(it.id))?.name else "a former class"
}

pub fn Classes.in_words(self, portion: Portion) -> Text {
  "{lb(portion.weight)} of {@noun(portion.class)}"
}

// Says which class a package counts in. Making one reads every cut, so use it for many packages.
pub type Sorter { by_cut: Map<Text, ClassId> }

pub fn Classes.sorter(self) -> Sorter {
  claim every key, id in result.by_cut {
    any class in @own {
      class.id == id and class.cuts.any(cut => unicode.name_key(cut) == key)
    }
  }

  claim every class in @own {
    every cut in class.cuts { result.by_cut.has(unicode.name_key(cut)) }
  }

  var by_cut = Map<Text, ClassId>()
  for class in @own {
    for cut in class.cuts { by_cut[cut_key(cut)] = class.id }
  }

  Sorter { by_cut }
}

// Whether no cut is named by two classes.
pub fn Classes.are_apart(self) -> Bool {
  keys = @own.map(class => (class.id, class.cuts.map(cut => unicode.name_key(cut))))
  keys.all(one => keys.all(other => one.0 == other.0 or not one.1.any(key => other.1.has(key))))
}

// The classes that any of these packages count in.
pub fn Classes.counting(self, labels: [Label]) -> List<Class> {
  claim every class: Class {
    result.has(class) == any label in labels { @sorter().class_of(label) == class }
  }

  sorter = @sorter()
  found = labels.map(label => sorter.class_of(label))
  @all().filter(class => found.has(class))
}

// The classes that any of these packages would move into or out of.
pub fn Classes.disturbed_by(self, next: Classes, labels: [Label]) -> Set<Class> {
  claim every class: Class {
    result.has(class) == any label in labels {
      (@sorter().class_of(label) == class) != (next.sorter().class_of(label) == class)
    }
  }

  (before, after) = (@sorter(), next.sorter())
  var disturbed = Set<Class>()
  for label in labels {
    (from, to) = (before.class_of(label), after.class_of(label))
    if from != to {
      _ = disturbed.add(from)
      _ = disturbed.add(to)
    }
  }

  disturbed
}

pub fn Sorter.class_of(self, label: Label) -> Class {
  @own_class_for(label.cut) else label.class.class
}

pub fn Sorter.own_class_for(self, cut: Str) -> Class? {
  if @by_cut.is_empty() { return none }  // Most orders then do no work for each package.
  Class.own(try @by_cut.get(cut_key(cut)))
}

// A package counts in the class that names its cut if one does, and otherwise where it's listed.
pub proof fn a_package_counts_by_its_cut(classes: Classes, label: Label) {
  require classes.are_apart()

  claim if classes.sorter() returns sorter and sorter.class_of(label) returns class {
    (every own in classes.own { (class == :own(own.id)) == own.names_cut(label.cut) })
      and (class is :own(_) or class == label.class.class)
  }
}

pub proof fn a_package_counts_in_one_class(classes: Classes, label: Label) {
  claim if classes.sorter() returns sorter and sorter.class_of(label) returns class {
    classes.all().count(it => it == class) == 1
  }
}
