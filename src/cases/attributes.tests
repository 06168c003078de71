// A column's attributes go on its own line, so that none is taken for a column.
import server/scenarios
import ../main { check_input_error, check_report }

const stray_attribute = "would start a new column: join it to the line above, or put ';' before it"

test "an attribute on a line of its own exits with 2" with scenarios {
  plan = """
    table users \{
      id required default
      name
        required
    }
    version v1 \{ sign_up: insert into users () }
    plan from v1 \{
    }
    """
  check_input_error(plan, "plan.roll:4: 'required' {stray_attribute}")
}

test "a stray attribute in a new table exits with 2, even past a comment and a blank line"
    with scenarios {
  plan = """
    table users \{ id required default }
    version v1 \{ count: select from users }
    plan from v1 \{
      create table notes \{
        id required default
        state  # Set by the database.

        default required
      }
    }
    """
  check_input_error(plan, "plan.roll:8: 'default' {stray_attribute}")
}

test "a column may have an attribute's name if it's the first, or follows a ;" with scenarios {
  plan = """
    table fields \{
      required filled
      label;
      default
      kind
      ; filled required
      copy
    }
    version v1 \{ show: select required, default?, filled from fields }
    plan from v1 \{
      add column fields.synced default
    }
    """
  expected = """
    After step 1 (add column fields.synced default), live: v1
      fields.required is complete
      fields.label may have nulls (not declared filled)
      fields.default may have nulls (not declared filled)
      fields.kind may have nulls (not declared filled)
      fields.filled is complete, required
      fields.copy may have nulls (not declared filled)
      fields.synced is complete, with a default

    Rollback is possible.
      undo step 1: drop column fields.synced

    SAFE: every query of every live version is valid at every step.
    """
  check_report(plan, expected, exit_code: 0, options: "--step 1")
}
