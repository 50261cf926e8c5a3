// The cuts on a typical butcher's sheet, which save the organizer some typing.
import text_search
import ../../share/beef { StandardClass }

pub data CommonCut { name: Text, class: StandardClass }

table names_in(class: StandardClass) -> Str {
  :steak  => "Ribeye,New York strip,T-bone,Porterhouse,Filet mignon,Sirloin,Flank,Skirt,Flat iron"
  :roast  => "Chuck roast,Arm roast,Rump roast,Round roast,Sirloin tip roast,Tri-tip,Prime rib"
  :ribs   => "Brisket,Short ribs,Back ribs"
  :stew   => "Stew meat,Cube steak,Stir-fry strips,Shank"
  :ground => "Ground beef,Patties,Sausage"
  :bones  => "Soup bones,Marrow bones,Oxtail,Liver,Heart,Tongue,Suet"
}

pub fn matching(typed: Str) -> List<CommonCut> {
  var found = List<CommonCut>()
  for class in StandardClass.all {
    for name in names_in(class).split(',') {
      if text_search.contains(name, typed) { found.push(CommonCut { name, class }) }
    }
  }

  found
}

pub fn class_of(name: Str) -> StandardClass? {
  matching(name).first_where(cut => cut.name.equals_no_case_ascii(name))?.class
}
